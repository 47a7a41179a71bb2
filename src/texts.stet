// Gives each text an id. Go's strings are bytes, which needn't be UTF-8.

pub type Texts { pub readonly by_id: List<List<u8>> = [], ids: Map<List<u8>, Size> = Map() }

pub fn Texts.of(first: [List<u8>]) -> Texts {
  var texts = Texts {}
  for text in first { _ = texts.id(text) }
  texts
}

pub fn Texts.id(edit self, text: [u8]) -> Size {
  if @find(text) is some(id) { return id }
  @ids[copy text] = @by_id.size
  @by_id.push(text)
  @by_id.size - 1
}

pub fn Texts.find(self, text: [u8]) -> Size? { @ids.get(text) }

pub fn Texts.text(self, id: i128) -> [u8] { @by_id[Int(id)] }
