// The file that remembers the stock between runs.
import io
import json
import ./stock { Policy, Stock }

pub type Trouble = missing | exists | damaged(Text)

Trouble is Shown {
  fn text(self) -> Text {
    match self {
      :missing => "there's no shelf here: make one with `partners init`, or name one with --shelf"
      :exists => "that shelf exists already"
      :damaged(reason) => "the shelf's file is damaged, and was left as it is: {reason}"
    }
  }
}

fn decode(saved: [u8]) -> Stock {
  json.decode_saved<Stock>(saved) catch e { fail Trouble.damaged("{e}") }
}

fn encode(stock: Stock) -> List<u8> { json.encode(stock).into_bytes() }

pub fn create(path: Path, policy: Policy) {
  io.save_new(path, json.encode(Stock.new(policy))) catch io.Error { reason: :exists, .. } {
    fail Trouble.exists
  }
}

pub fn load(path: Path) -> Stock {
  decode(io.read(path) catch io.Error { reason: :missing, .. } { fail Trouble.missing })
}

// Changes the stock while other runs wait, and returns the change's report once it's saved.
pub fn change<E>(
  path: Path,
  is_dry_run: Bool,
  make_change: readonly fn(edit Stock) -> Text fails E,
) -> Text {
  claim if is_dry_run { io.update never called } else if succeeds { io.update returned _ }
  claim never uses json.encode except [encode]  // The rules in main.stet are about `encode`.

  if is_dry_run {
    var stock = load(path)
    return "DRY RUN: nothing below was saved.\n\n{make_change(edit stock)}"
  }

  var report = ""
  io.update(path, saved => {
    var stock = decode(saved else fail Trouble.missing)
    report = make_change(edit stock)
    encode(stock)
  })

  report
}
