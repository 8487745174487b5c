// How the benchmarks print their times.

pub fn report(stage: Str, time: Duration) {
  Console.print("{stage}: {time}")
  _ = Stdout.flush()  // If the next stage never ends, the report shows how far this got.
}
