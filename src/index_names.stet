// The names that old servers gave a folder's own page, which a visitor may add to any address.

// Returns the path without its last segment, if that's an index name. The path has to be in its
// usual spelling.
pub fn strip(path: Str) -> Str? {
  claim every address: Text {
    (result == address)
      == (path == address + "/index.html"
        or path == address + "/index.htm"
        or path == address + "/index.php")
  }

  path.strip_suffix("/index.html")
    else path.strip_suffix("/index.htm")
    else path.strip_suffix("/index.php")
}
