// How the tables in state.stet find their rows by something other than a key.
import server/private_rows { Private }
import server/store
import ./forum { Complaint, ComplaintKey, Question, Reply, SentenceKey }

pub data InviterIndexes { inviter: store.Index<Text> }

pub InviterIndexes is store.Indexes<Text, Text> {
  fn add_keys(edit self, _id: Text, inviter_id: Text) { @inviter.add(inviter_id) }
}

pub data QuestionIndexes { asker: store.Index<Text> }

pub QuestionIndexes is store.Indexes<Text, Question> {
  fn add_keys(edit self, _id: Text, question: Question) { @asker.add(question.asker_id) }
}

pub data ReplyIndexes { author: store.Index<Text> }

pub ReplyIndexes is store.Indexes<(Text, Int), Reply> {
  fn add_keys(edit self, _key: (Text, Int), reply: Reply) { @author.add(reply.author_id) }
}

pub data ComplaintIndexes {
  owner: store.Index<Text>,
  sentence_and_owner: store.Index<(Text, Int, Int, Text)>,
  waiting: store.Index<SentenceKey>,
  waiting_owner: store.Index<Text>,
}

pub ComplaintIndexes is store.Indexes<ComplaintKey, Private<Complaint>> {
  fn add_keys(edit self, key: ComplaintKey, stored: Private<Complaint>) {
    @owner.add(stored.owner)
    @sentence_and_owner.add((key.question_id, key.reply, key.sentence, stored.owner))
    if stored.read_for_index(@waiting).decision is none {
      @waiting.add(key.about())
      @waiting_owner.add(stored.owner)
    }
  }
}
