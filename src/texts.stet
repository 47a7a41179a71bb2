// Gives each text an id. Go's strings are bytes, which needn't be UTF-8.

pub type Texts { pub readonly by_id: List<List<u8>> = [], ids: Map<List<u8>, Size> = Map() }
  claim every text, id in @ids { @by_id.get(id) == text }
  claim every id, text in @by_id { @ids.get(text) == id }

pub fn Texts.of(first: [List<u8>]) -> Texts {
  var texts = Texts {}
  for text in first { _ = texts.id(text) }
  texts
}

pub fn Texts.id(edit self, text: [u8]) -> Size {
  claim @by_id.get(result) == text and (old @by_id).is_prefix_of(@by_id)

  if @find(text) is some(id) { return id }
  @ids[copy text] = @by_id.size
  @by_id.push(text)
  @by_id.size - 1
}

pub fn Texts.find(self, text: [u8]) -> Size? {
  // No text has two ids, so equal texts are always counted as one.
  claim every id, known in @by_id { (result == id) == (known == text) }
  claim if result is some(id) { id < @by_id.size }

  @ids.get(text)
}

pub fn Texts.text(self, id: i128) -> [u8] { @by_id[Int(id)] }
