// A dictionary entry as editors write it. Its text is kept exactly as it was given: nothing trims
// it or normalizes it.
import json { Json }
import ./stamps { Stamp }

// The largest integer that JavaScript reads exactly.
const max_json_integer = (1 << 53) - 1

const max_headword_bytes = 500
const max_sense_bytes = 4_000
const max_senses = 100
const max_links = 200

// No audience includes another.
pub type Audience = school | public | archive
pub Audience is Json

// An id is a number, so that a feed can name a withdrawn entry without spelling it.
pub type EntryId = Int where 1 <= it <= max_json_integer

pub type Headword = Text
  where it.size <= max_headword_bytes and not it.is_blank(), "must be 1 to 500 bytes, not blank"

pub type SenseText = Text
  where it.size <= max_sense_bytes and not it.is_blank(), "must be 1 to 4000 bytes, not blank"

pub type Audiences = List<Audience> where it.size <= 3
pub type Senses = List<Sense> where it.size <= max_senses

pub type Links = List<Link> where it.size <= max_links

// No list of audiences has a default, so nothing is published because a field was left out.
pub data Sense is Json { text: SenseText, audiences: Audiences }

// A cross-reference to another entry.
pub data Link is Json { to: EntryId, audiences: Audiences }

pub data Entry is Json {
  id: EntryId,
  revision: Size,  // How many times it has been saved.
  headword: Headword,
  audiences: Audiences,
  senses: Senses,
  links: Links = [],
}

// A PUT or a WITHDRAW.
pub type Edit = put(Entry, Stamp?) | withdraw(id: EntryId, audiences: List<Audience>)

// A batch's edits, in the order sent. They're frozen so that they count as the store's data does
// when the server asks whether memory is full.
pub type Edits = List<Frozen<Edit>>

pub fn Edit.id(self) -> EntryId {
  match self {
    :put(entry, _) => entry.id
    :withdraw(id, _) => id
  }
}

pub fn Entry.text_size(self) -> Size { @headword.size + @senses.sum(sense => sense.text.size) }

// What one audience may read of an entry.
pub data Article is Json { id: EntryId, headword: Text, senses: List<Text> }

// The article has this entry's exact spelling and every sense that's approved, and no other text.
// Those senses are in the editors' order, and none is repeated unless they repeated it.
pub spec fn Entry.is_shown_as(self, article: Article, audience: Audience) -> Bool {
  @audiences.has(audience)
    and article.id == @id
    and article.headword == @headword
    and (every text in article.senses {
      any sense in @senses { sense.text == text and sense.audiences.has(audience) }
    })
    and (every sense in @senses {
      if sense.audiences.has(audience) { article.senses.has(sense.text) }
    })
    and article.senses == @senses_for(audience)
}

pub spec fn Entry.senses_for(self, audience: Audience) -> [Text] {
  @senses.filter(sense => sense.audiences.has(audience)).map(sense => Text(sense.text))
}

pub spec fn Entry.approves_link(self, to: EntryId, audience: Audience) -> Bool {
  any link in @links { link.to == to and link.audiences.has(audience) }
}

pub spec fn Entry.links_for(self, audience: Audience) -> [EntryId] {
  @links.filter(link => link.audiences.has(audience)).map(link => link.to)
}

pub fn Entry.article_for(self, audience: Audience) -> Article? {
  claim (result is not none) == @audiences.has(audience)
  claim if result is some(article) { @is_shown_as(article, audience) }

  if not @audiences.has(audience) { return none }
  senses = @senses.filter(sense => sense.audiences.has(audience)).map(sense => Text(sense.text))
  Article { id: @id, headword: @headword, senses }
}

// Returns one of an article's senses, without copying the others.
pub fn Entry.sense_for(self, audience: Audience, index: Size) -> Text? {
  claim result == if @audiences.has(audience) { @senses_for(audience).get(index) } else { none }

  if not @audiences.has(audience) { return none }
  var passed = 0
  for done, sense in @senses {
    invariant passed == @senses[..done].filter(each => each.audiences.has(audience)).size

    if not sense.audiences.has(audience) { continue }
    if passed == index { return Text(sense.text) }
    passed += 1
  }

  none
}

// Whether this is `earlier` with some audiences, senses or links taken away, and nothing added.
pub fn Entry.only_takes_from(self, earlier: Entry) -> Bool {
  @is_part_of(earlier) and not earlier.is_part_of(self)
}

fn Entry.is_part_of(self, whole: Entry) -> Bool {
  @headword == whole.headword
    and are_among(@audiences, whole.audiences)
    and are_kept_from(@senses, whole.senses)
    and @links.all(link => {
      whole.links.any(other => link.to == other.to and are_among(link.audiences, other.audiences))
    })
}

fn are_among(audiences: [Audience], others: [Audience]) -> Bool {
  audiences.all(audience => others.has(audience))
}

// Whether each sense is a different one of `earlier`, in the same order and with no new audience.
fn are_kept_from(senses: [Sense], earlier: [Sense]) -> Bool {
  var found = 0
  for was in earlier {
    sense = senses.get(found) else break
    if sense.text == was.text and are_among(sense.audiences, was.audiences) { found += 1 }
  }

  found == senses.size
}
