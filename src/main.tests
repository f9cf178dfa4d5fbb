// Runs the real main, and the real Python, on a fake disk. The tests that use this are in
// main_prices.tests, main_orders.tests, main_endings.tests and main_reading.tests.
import system { FakeDisk, FakeEnv, FakeLog, FakeStdout }

const sample_market: Str = embed "../sample/marketplace.json"

pub data Outcome { exit_code: u8, output: Text, errors: List<Text> }

// Each run has a disk and an output of its own.
pub fn keeps(sheet: Str, market: Str = sample_market, flags: [Text] = []) -> Outcome {
  with Env = FakeEnv.new(),
      Fs, Disk = FakeDisk.new(),
      Log = FakeLog.new(),
      Stdout, Console = FakeStdout.new() {
    Fs.files["market"] = copy market.bytes
    Fs.files["products"] = copy sheet.bytes
    Env.arguments = flags + ["market", "products"]
    exit_code = main()
    output = Stdout.out.utf8() else panic("a report is UTF-8")
    Outcome { exit_code, output, errors: Log.lines }
  }
}

// The report of a run that has to succeed.
pub fn Outcome.report(self) -> Text {
  expect @exit_code == 0 and @errors == []
  @output
}

// The one message of a run that has to stop with this code, and print no report.
pub fn Outcome.error(self, exit_code: u8) -> Text {
  expect @exit_code == exit_code and @output == "" and @errors.size == 1
  @errors[0]
}
