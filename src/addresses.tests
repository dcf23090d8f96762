import ./core { nibbled_layer }

test "an eaten word's address is where its gap begins" {
  expect credits(nibbled_layer())
      .map(credit => "{credit.pig} {credit.address()} {credit.word.text}")
    == ["4 b5 herring", "4 c11 cutlery."]
}
