// The rows that the forum saves. A form shows the message that follows each `where`.
import server/store
import ../share/cars { Area, Make }
import ../share/sentences { Sentence }

// ## Members

pub type UserName = Text
  where not it.is_blank() and it.char_count() <= 100, "Enter a name of up to 100 characters."

// ## Questions

pub type Title = Text
  where not it.is_blank() and it.char_count() <= 140, "Name the job, in up to 140 characters."

pub type Story = Text
  where not it.is_blank() and it.char_count() <= 6_000,
    "Describe the problem, in up to 6,000 characters."

pub type Model = Text
  where not it.is_blank() and it.char_count() <= 40, "Enter a model, in up to 40 characters."

pub type Year = Int where 1886 <= it <= 2100, "Enter a year with four digits, such as 1972."

// What the asker writes.
pub data Problem { title: Title, story: Story, make: Make, model: Model, year: Year?, area: Area }

pub data Question { asker_id: Text, asked_at: Moment, problem: Problem, is_edited: Bool = false }

// ## Replies

pub type ReplyText = Text
  where not it.is_blank() and it.char_count() <= 6_000, "Write a reply of up to 6,000 characters."

pub type Reason = Text
  where not it.is_blank() and it.char_count() <= 600, "Give a reason, in up to 600 characters."

pub data Retraction { reason: Reason, retracted_at: Moment }

// Puts all of a thread's writing in order, which times can't, since they may tie. A reply is posted
// at (its number, 0), and the edits between that and the next reply count on from there.
pub type Turn = (Int, Int)

// One edit of a reply, which adds a version of its text. That version is the reply's sentences from
// `start` up to the next edit's. Each of those goes by the index that's given here, which is an
// earlier one if the edit carried the sentence over, and otherwise its own place.
pub data ReplyEdit { start: Int, indexes: List<Int>, turn: Turn }

// The sentences are saved as they were first cut, and an edit only adds its own after them. So
// neither a better splitter nor an edit can change any step. versions.stet picks out each text.
pub data Reply {
  author_id: Text,
  posted_at: Moment,
  sentences: List<Sentence>,
  retraction: Retraction? = none,
  edits: List<ReplyEdit> = [],
}

pub Reply is store.Row { edits as "revisions" }  // Saved data has the field's first name.

// ## Answers

// A sentence in a thread, by its reply's number and its index in that reply.
pub data Source { reply: Int, sentence: Int }

// The same among all the threads, with the question's id first.
pub type SentenceKey = (Text, Int, Int)

pub fn Source.key(self, question_id: Str) -> SentenceKey { (question_id, @reply, @sentence) }
pub fn Source.at(key: SentenceKey) -> Source { Source { reply: key.1, sentence: key.2 } }

pub type StepText = Text
  where not it.is_blank() and it.char_count() <= 600, "Write a step of up to 600 characters."

// A borrowed step has no words of its own, so there's nothing in it for the asker to rewrite.
pub type Content = borrowed(Source) | added(StepText)

pub data Step { id: Text, content: Content }

pub fn Step.source(self) -> Source? {
  if @content is :borrowed(source) { source } else { none }
}

pub const max_steps = 60

// A sentence that was there twice would earn twice.
pub type Steps = List<Step> where has_no_repeats(it)

fn has_no_repeats(steps: [Step]) -> Bool {
  claim result == every i, a in steps {
    every j, b in steps { i == j or a.content is :added(_) or a.content != b.content }
  }

  sources = steps.filter_map(step => step.source())
  Set.of(sources).size == sources.size
}

pub data DraftAnswer { steps: Steps }
pub data Answer { steps: Steps, published_at: Moment }

// ## Complaints

// The id comes first, so that complaints are in the order that they were made.
pub data ComplaintKey { id: Text, question_id: Text, reply: Int, sentence: Int }

pub ComplaintKey is Ordered

pub fn ComplaintKey.about(self) -> SentenceKey { (@question_id, @reply, @sentence) }

pub data Complaint { reason: Reason, made_at: Moment, decision: Decision? = none }

// A moderator can leave the step as it is, put a note on it that gives the context, or strike it.
pub type Verdict = dismissed | noted | struck

pub data Decision { verdict: Verdict, note: Reason, moderator_id: Text, decided_at: Moment }

// What everyone sees of a complaint that's upheld. It's on the sentence and not the step, so the
// asker can't be rid of it by picking the sentence again.
pub data Ruling { is_struck: Bool, note: Reason, moderator_id: Text, ruled_at: Moment }
