// What an attempt can find at the last moment, after its index was found to be complete.

pub type Hitch =
  | changed                // a file has changed or gone, or the ledger has refused a size
  | bad_copy(path: Text)   // a package matched its digest when it was checked, and its copy doesn't
  | contested(path: Text)  // another attempt has placed a package with other contents
  | unsigned               // the index is unsigned, and its section has come to be signed
  | withdrawn              // the section has left public/, and isn't to be brought back

pub Hitch is Shown {
  fn text(self) -> Text {
    match self {
      :changed => "one of its files changed at the last moment"
      :bad_copy(path) => "the copy of {path} had the wrong contents"
      :contested(path) => "another index was being published with other contents for {path}"
      :unsigned => "it's unsigned, and the section is signed"
      :withdrawn => "the section has been withdrawn"
    }
  }
}
