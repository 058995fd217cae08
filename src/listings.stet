// Finding questions, and what a list shows of each.
import text_search
import server/backend { User }
import ../share/cars { Make }
import ./account { Member }
import ./answers
import ./credit { Share }
import ./forum { Problem, Question }
import ./state { State }
import ./steps { ShownStep }

// `doubtful` counts the steps that are retracted, struck or edited out.
pub data Summary { steps: Int, doubtful: Int, shares: List<Share> }

pub data Listing {
  key id: Text,
  problem: Problem,
  asker: Member,
  asked_at: Moment,
  replies: Int,
  answer: Summary?,
}

pub fn listing(db: State, id: Str, question: Question) -> Listing {
  Listing {
    id,
    problem: question.problem,
    asker: account.member(db, question.asker_id),
    asked_at: question.asked_at,
    replies: db.replies.count_under(id),
    answer: answers.procedure(db, id).map(answer => Summary {
      steps: answer.steps.size,
      doubtful: answer.steps.count(step => {
        step.retraction is not none or step.is_struck() or step.is_edited_out
      }),
      shares: answer.shares,
    }),
  }
}

// As a claim on `listing` itself, this would stop privacy.stet's proofs from looking inside that.
pub proof fn list_counts_each_warned_step(db: State, id: Text, question: Question) {
  claim if listing(db, id, question) returns row and answers.procedure(db, id) returns answer {
    row.answer?.doubtful == answer.map(shown => shown.steps.count(step => not is_sound(step)))
  }
}

spec fn is_sound(step: ShownStep) -> Bool {
  step.retraction is none and step.ruling?.is_struck != some(true) and not step.is_edited_out
}

pub type Status = any_status | open | answered

pub data Filter { search: Text = "", make: Make? = none, status: Status = :any_status }

// `next` is what to pass as `before` for the following page, if there is one.
pub data ListingPage { listings: List<Listing>, next: Text? }

const page_size = 25

// Gives the newest questions first.
export query find(_user: User, db: State, filter: Filter, before: Text?) -> ListingPage {
  words = text_search.fold(filter.search.first_bytes(200)).words().list()
  page = db.questions.all().reversed().page(before else "", page_size, (id, question) => {
    if filter.make is some(make) and make != question.problem.make { return none }
    if filter.status is not :any_status and db.answers.has(id) != (filter.status is :answered) {
      return none
    }

    if not words.is_empty() {
      text = text_search.fold(searchable_text(db, id, question))
      if not words.all(word => text.contains(word)) { return none }
    }

    listing(db, id, question)
  })

  ListingPage { listings: page.items, next: page.next }
}

fn searchable_text(db: State, id: Str, question: Question) -> Text {
  Problem { title, story, make, model, year, area } = question.problem
  steps = answers.procedure(db, id)?.steps else []
  car: Text = "{year.map(it => "{it}") else ""} {make.label} {model} {area.label}"
  "{car} {title} {story} {steps.map(step => step.words).join(" ")}"
}
