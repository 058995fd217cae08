// The rows that the forum saves. A form shows the message that follows each `where`.
import ../share/cars { Area, Make }
import ../share/sentences { Sentence }

// ## Questions

pub type Title = Text
  where not it.is_blank() and it.char_count() <= 140, "Name the job, in up to 140 characters."

pub type Story = Text
  where not it.is_blank() and it.char_count() <= 6_000,
    "Describe the problem, in up to 6,000 characters."

pub type Model = Text
  where not it.is_blank() and it.char_count() <= 40, "Enter a model, in up to 40 characters."

pub type Year = Int where 1886 <= it <= 2100, "Enter a year with four digits, such as 1972."

// What the asker writes.
pub data Problem { title: Title, story: Story, make: Make, model: Model, year: Year?, area: Area }

pub data Question { asker_id: Text, asked_at: Moment, problem: Problem, is_edited: Bool = false }

// ## Replies

pub type ReplyText = Text
  where not it.is_blank() and it.char_count() <= 6_000, "Write a reply of up to 6,000 characters."

pub type Reason = Text
  where not it.is_blank() and it.char_count() <= 600, "Give a reason, in up to 600 characters."

pub data Retraction { reason: Reason, retracted_at: Moment }

// The sentences are saved as they were first cut, so a better splitter can't change any step.
pub data Reply {
  author_id: Text,
  posted_at: Moment,
  sentences: List<Sentence>,
  retraction: Retraction? = none,
}
