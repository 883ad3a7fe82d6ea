test "a key has no underscores, hyphens or capitals" {
  name = each("created_at", "createdAt", "CREATED-AT", "__Created-_at-", "c_r_e_a_t_e_d_a_t")
  expect Naming.any_style.key(name) == "createdat"
  expect Naming.any_style.key(each("", "_", "-_-")) == ""
}

test "every other character still counts" {
  name = each("created at", "created.at", "v01", "É", "İ", "Ａ", "a–b", "a＿b", "@[`\{")
  expect Naming.any_style.key(name) == name
}

test "any name's key has no _ or -, and has A to Z made small" (name: Text) {
  kept = name.bytes.filter(byte => byte != '_' and byte != '-')
  expect Naming.any_style.key(name).bytes
    == kept.map(byte => if 'A' <= byte <= 'Z' { byte + 32 } else { byte })
  expect Naming.exact.key(name) == name
}
