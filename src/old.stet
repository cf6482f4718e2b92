// The older reader and writer, which are in legacy/. old.py answers this port.
import big { Nat }
import glue

pub data Share { numerator: Nat, denominator: Nat } where not denominator.is_zero()
pub data Holder { name: Text, usufruct: Share, bare_ownership: Share }
pub data Refused { reason: Text }

pub port Old {
  read(text: Str) readonly -> List<Holder> fails Refused | glue.LibraryError

  // Parses the text with the old reader, and writes it out again with the old writer.
  rewrite(text: Str) readonly -> Text fails Refused | glue.LibraryError
}
