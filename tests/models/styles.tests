// A slow and obvious account of naming styles, as README.md describes them. It calls nothing of
// the package's.

// Drops underscores and hyphens, and makes the capitals A to Z small.
pub fn unstyled(text: Str) -> Text {
  kept = text.bytes.filter(byte => byte != '_' and byte != '-')
  kept.map(byte => if 'A' <= byte <= 'Z' { byte + 32 } else { byte }).utf8_lossy()
}
