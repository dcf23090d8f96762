// Lemmas for the claim that a meal's lines have each of its words.
part of lives

proof fn ink_adds_up(a: [u8], b: [u8]) { claim ink(a + b) == ink(a) + ink(b) }

proof fn blank_has_no_ink(text: [u8]) {
  require every byte in text { byte == ' ' or byte == '\n' }
  claim ink(text) == []
}

proof fn entry_has_ink(address: [u8], word: [u8]) {
  claim ink("  ".bytes + address + " ".bytes + word) == ink(address) + ink(word)

  ink_adds_up("  ".bytes, address)
}

proof fn padding_has_no_ink(text: [u8], width: Int) {
  claim ink(text.pad_end(width, ' ')) == ink(text)
}
