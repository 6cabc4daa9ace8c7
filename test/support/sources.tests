test "a source gives what's left, and then 0 at or past its end" {
  (at, count) = each((0, 4), (3, 2), (5, 0), (6, 0))
  var into = [u8(1); 4]
  expect read_at("folio", at, edit into) == count
  expect into[..count] == "folio".bytes.last_items(max(5 - at, 0)).first_items(4)
  expect zeros(5, at, edit into) == count
  expect into[..count].all(byte => byte == 0)
}
