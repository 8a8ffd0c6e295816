// What the commands' reports share.
import io
import /src/chart { arcsecond }

pub fn in_arcseconds(length: F64) -> Text { (length / F64(arcsecond)).to_fixed(1) }

// Fails unless all that's been printed was written.
pub fn flush() {
  if Stdout.flush() is :failed(reason) { fail io.Error { path: "standard output", reason } }
}
