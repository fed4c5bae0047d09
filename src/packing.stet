// Unpacks compressed lists, with the same programs that made them.
import exec
import io
import ./disk

pub table Packing | suffix: Str {
  gzip            | ".gz"
  xz              | ".xz"
  zstd            | ".zst"
  bzip2           | ".bz2"
}

pub fn packing_of(name: Str) -> Packing? {
  Packing.all.first_where(packing => name.ends_with(packing.suffix))
}

pub data CannotUnpack { reason: Text }

pub CannotUnpack is Shown {
  fn text(self) -> Text { @reason }
}

fn command(packing: Packing, file: Path) -> Command {
  match packing {
    :gzip => "gzip -d -c -- {exec.any_argument(file)}"
    :xz => "xz -d -c -- {exec.any_argument(file)}"
    :zstd => "zstd -d -c -- {exec.any_argument(file)}"
    :bzip2 => "bzip2 -d -c -- {exec.any_argument(file)}"
  }
}

// Passes a file's contents on in pieces, and lets other sections work in between.
pub fn read_pieces<E>(file: Path, packing: Packing?, add: fn([u8]) fails E) {
  packed = packing else return io.open(file).read_with(piece => {
    disk.yield_or_fail(file)
    add(piece)
  })

  run = exec.run_streaming(command(packed, file), on_output: add) catch exec.RunError(e) {
    fail CannotUnpack { reason: "{packed.name} couldn't be run: {e}" }
  }

  if run.status is not :exited(0) {
    fail CannotUnpack { reason: "{packed.name} failed: {run.error.utf8_lossy().trim()}" }
  }
}
