// Plays random goings-on in one thread against a slow model, which follows NOTES.md's rules on news
// and mail. The model keeps all that each member was ever told, and sorts it out as it's shown.
import calls { ExportCall }
import random
import server/scenarios { TestClient, checkpoint }
import ./acts { complaining, deciding, editing, lifting, pick, publishing, removing, withdrawing }
import ./following
import ./forum { Verdict }
import ./main { play }
import ./moderation
import ./news
import ./news_mail
import ./readings { lines_of, mail_counts }
import ./samples { Cast, quiet_thread }
import ./threads
import ./workbench

const names: List<Text> = ["ann", "bo", "cy", "di", "mo"]
const asker = 0
const moderator = 4

// Of those that have the same topic, only the latest is shown.
data Told {
  topic: Text,
  words: Text,
  is_alert: Bool = false,
  reply: Int? = none,
  is_read: Bool = false,
}

data Reader {
  is_following: Bool = true,
  has_unfollowed: Bool = false,
  takes_mail: Bool = true,
  told: List<Told> = [],
  mails: Int = 0,
  mails_for_entry: Int = 0,
  screen: (Receipt, Int)? = none,  // what they last saw, and how much they'd been told by then
}

fn Reader.unread(self) -> List<Told> { @told.filter(told => not told.is_read) }

fn Reader.shown(self) -> List<Text> {
  var latest = Map<Text, Text>()
  for told in @unread() {
    if told.reply is none { latest[told.topic] = told.words }
  }

  replies = @unread().filter_map(told => told.reply)
  if replies.min() is some(first) { latest["replies"] = "{replies.size} from #{first}" }
  latest.values().sorted()
}

data Said { source: Source, author: Int, words: Text }

data Model {
  id: Text,
  clients: List<TestClient>,
  readers: List<Reader>,
  said: List<Said>,
  published: List<Said>,
  complaints: List<(Int, Source)> = [],
  edited_out: List<Said> = [],
}

fn Model.find(self, source: Source) -> Said {
  @said.first_where(said => said.source == source) else panic("nobody said that")
}

// Tells each member what `news_for` gives them, as one act.
fn Model.tell(edit self, actor: Int, news_for: fn(Int, Bool) -> List<Told>) {
  for who in 0..names.size {
    if who == actor { continue }
    edit reader = @readers[who]
    before = reader.unread()
    reader.told += news_for(who, reader.is_following)
    after = reader.unread()
    if before.is_empty() { reader.mails_for_entry = 0 }
    has_appeared = before.is_empty() and not after.is_empty()
    has_gained = not before.any(it => it.is_alert) and after.any(it => it.is_alert)
    if (has_appeared or has_gained) and reader.mails_for_entry < 2 {
      reader.mails_for_entry += 1
      if reader.takes_mail { reader.mails += 1 }
    }
  }
}

fn only_if(is_told: Bool, told: Told) -> List<Told> {
  if is_told { [told] } else { [] }
}

// The forum's other rules refuse some of what's drawn, and then nobody is told anything.
fn is_refused(client: TestClient, call: ExportCall<()>) -> Bool {
  client.send(call) catch refusal {
    expect refusal.kind is :invalid
    return true
  }

  false
}

fn Model.reply(edit self, who: Int) {
  words: List<Text> = ["Try {@said.size}x.", "Try {@said.size + 1}x."]
  number = @clients[who].send(Server.threads.reply(@id, words.join(" ")))
  for sentence, text in words {
    @said.push(Said { source: Source { reply: number, sentence }, author: who, words: text })
  }

  if not @readers[who].has_unfollowed { @readers[who].is_following = true }
  @tell(who, (_, follows) => only_if(follows, Told { topic: "", words: "", reply: number }))
}

// Leaves its reply with a new sentence, and then just this one, which may thus be put back.
fn Model.reword(edit self, kept: Said) {
  (author, number, words) = (copy @clients[kept.author], kept.source.reply, "Try {@said.size}x.")
  if is_refused(author, editing(author, @id, number, "{words} {kept.words}")) { return }
  taken = @said.filter(it => it.source.reply == number and it != kept and not @edited_out.has(it))
  @edited_out = @edited_out.filter(it => it != kept) + taken
  sentence = author.send(Server.threads.get(@id)).posts[number - 1].sentences[0].index
  @said.push(Said { source: Source { reply: number, sentence }, author: kept.author, words })

  steps = @published.filter(step => taken.has(step)).map(step => step.words)
  if steps.is_empty() { return }
  quoted: Text = "{names[kept.author]} edited: {steps.join(" + ")}"
  alert = Told { topic: "edit {words}", words: quoted, is_alert: true }
  @tell(kept.author, (who, follows) => only_if(follows or who == asker, alert))
}

fn Model.retract(edit self, said: Said) {
  number = said.source.reply
  if is_refused(@clients[said.author], Server.threads.retract(@id, number, "No.")) { return }
  steps = @published.filter(step => step.source.reply == number).map(step => step.words)
  if steps.is_empty() { return }
  words: Text = "{names[said.author]} retracted: {steps.join(" + ")} (No.)"
  alert = Told { topic: "retraction {number}", words, is_alert: true }
  @tell(said.author, (who, follows) => only_if(follows or who == asker, alert))
}

fn Model.set_answer(edit self, steps: List<Said>) {
  was = replace(edit @published, copy steps)
  if was == steps { return }
  change = if was.is_empty() {
    "published"
  } else if steps.is_empty() {
    "withdrawn"
  } else {
    "revised"
  }

  @tell(asker, (who, follows) => {
    only_if(follows, Told { topic: "answer", words: change })
      + (was + steps)
        .filter(it => it.author == who and was.has(it) != steps.has(it))
        .map(it => Told {
          topic: "place {it.words}",
          words: "{if steps.has(it) { "in" } else { "out" }}: {it.words}",
        })
  })
}

// Takes a sentence in or out of the draft, and publishes that if it can be.
fn Model.revise(edit self, said: Said, is_published: Bool) {
  ann = copy @clients[asker]
  at = ann.send(Server.workbench.get(@id)).steps.find_where(step => step.source == said.source)
  call = at.map(index => removing(ann, @id, index))
    else pick(@id, said.source.reply, said.source.sentence)
  if is_refused(ann, call) or not is_published or is_refused(ann, publishing(ann, @id)) { return }
  draft = ann.send(Server.workbench.get(@id)).steps
  @set_answer(draft.filter_map(step => step.source).map(source => @find(source)))
}

fn Model.alerts_for(self, said: Said, words: Str) -> List<Told> {
  only_if(@published.has(said), Told { topic: "ruling {said.words}", words, is_alert: true })
}

fn Model.decide(edit self, verdict: Verdict, note: Str) {
  mo = copy @clients[moderator]
  said = @find(mo.send(Server.moderation.docket()).cases.first()?.about.source else return)
  mo.send(deciding(mo, verdict, note))
  words: Text = "{verdict.name}: {said.words} ({note})"
  alerts = if verdict is :dismissed { [] } else { @alerts_for(said, words) }
  waiting = copy @complaints
  @complaints.retain(((_, source)) => source != said.source)
  @tell(moderator, (who, follows) => {
    alerts.filter(_ => follows or who == asker or who == said.author)
      + only_if(waiting.has((who, said.source)), Told {
        topic: "verdict {said.words}",
        words: "verdict {words}",
      })
  })
}

fn Model.lift(edit self) {
  mo = copy @clients[moderator]
  said = @find(mo.send(Server.moderation.docket()).rulings.first()?.about.source else return)
  mo.send(lifting(mo))
  alerts = @alerts_for(said, "lifted: {said.words}")
  @tell(
    moderator,
    (who, follows) => alerts.filter(_ => follows or who == asker or who == said.author),
  )
}

fn Model.look(edit self, who: Int) {
  entry = @clients[who].send(Server.news.in_thread(@id)) else return
  @readers[who].screen = (entry.receipt, @readers[who].told.size)
}

fn Model.mark_read(edit self, who: Int) {
  (receipt, count) = copy @readers[who].screen else return
  @clients[who].send(Server.news.mark_read(@id, receipt))
  for index in 0..count { @readers[who].told[index].is_read = true }
}

fn Model.act(edit self, edit rng: random.Rng) {
  (who, is_on) = (rng.below(names.size), rng.below(3) > 0)
  said = copy @said[rng.below(@said.size)]
  step = copy (@published.get(rng.below(max(1, @published.size))) else said)
  client = copy @clients[who]
  match rng.below(22) {
    0 | 1 => @reply(who)
    2 => @retract(if is_on { step } else { said })
    3..=5 => @revise(said, is_on)
    6 => if not is_on and not @published.is_empty() {
      @clients[asker].send(withdrawing(@clients[asker], @id))
      @set_answer([])
    }
    7..=9 => if who != asker {
      if is_refused(client, complaining(@id, step.source.reply, step.source.sentence)) { return }
      @complaints.push((who, step.source))
    }
    10 | 11 => @decide(Verdict.all[rng.below(3)], "Note {rng.below(100)}.")
    12 => @lift()
    13 => {
      client.send(Server.following.set(@id, is_on))
      (@readers[who].is_following, @readers[who].has_unfollowed) = (is_on, not is_on)
    }
    14 => {
      client.send(Server.news_mail.set(is_on))
      @readers[who].takes_mail = is_on
    }
    15 | 16 => @look(who)
    17 => @mark_read(who)
    18 | 19 => @reword(if is_on { step } else { said })
    else => {
      @look(who)
      @mark_read(who)
    }
  }
}

test "everyone's news and mail match a slow model" with scenarios {
  set_time_limit(5m)
  var rng = random.new(each(0..40))
  play(() => {
    Cast { id, ann, bo, cy, di, mo } = quiet_thread()
    said: List<Said> = [
      Said { source: Source { reply: 1, sentence: 0 }, author: 1, words: "Soak the rails." },
      Said { source: Source { reply: 1, sentence: 1 }, author: 1, words: "Use heat." },
      Said { source: Source { reply: 2, sentence: 0 }, author: 2, words: "Pull the fuse." },
    ]

    readers = List.filled_by(names.size, who => Reader { is_following: who != moderator })
    var model = Model { id, clients: [ann, bo, cy, di, mo], readers, said, published: said[..2] }
    since = checkpoint()
    for _ in 0..132 {
      model.act(edit rng)
      expect mail_counts(since) == model.readers.map(reader => reader.mails)
      for who, reader in model.readers {
        entry = model.clients[who].send(Server.news.in_thread(id))
        expect (entry.map(lines_of) else []).sorted() == reader.shown()
        expect entry?.has_alert == reader.unread().map(told => told.is_alert).max()
      }
    }
  })
}
