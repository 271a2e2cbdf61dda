// How the programs in this folder check an answer, or a time.
//
// Times are only compared with each other, and loosely, so that a slow or busy machine passes.

pub data WrongAnswer { question: Text }
pub data TooSlow { question: Text }

pub fn check(is_right: Bool, question: Str) {
  if not is_right { fail WrongAnswer { question } }
}

// Times both in turn, several times if need be, since the machine may have been busy for just one.
// The usual work is first done once untimed, so that a cold start doesn't raise the limit.
pub fn check_time<E>(question: Str, most_times: Int, usual: fn() fails E, work: fn() fails E) {
  usual()
  for _ in 0..5 {
    (limit, time) = (most_times * micros(usual), micros(work))
    Console.print("{question}: {time} microseconds, of at most {limit}")
    if time <= limit { return }
  }

  fail TooSlow { question }
}

fn micros<E>(work: fn() fails E) -> Int fails E {
  start = Clock.monotonic()
  work()
  (Clock.monotonic() - start).micros()
}
