// All that's new in one thread.
import icons { Icon }
import widgets/relative_time { RelativeTime }
import ../../src/news { Quote, ShownItem, ThreadNews }
import ./complaints_screen { OutcomeNotice, VerdictBadge }
import ./parts { Notice }
import ./step_card { RulingNotice }

// `children` is the card's heading.
pub view NewsCard(news: ThreadNews, children: view()) {
  <article class="card stack news" class.has-alert={news.has_alert}>
    if news.has_alert {
      <div><span class="badge warning"><Icon name={icons.triangle_alert}/>"Alert"</span></div>
    }
    <header class="row">children()</header>
    for item in news.items { <NewsItem id={news.id} item={item}/> }
    if news.replies is some(replies) {
      <p class="headline new-replies">
        <Icon name={icons.messages_square}/>
        <a href="/questions/{news.id}?reply={replies.first}#reply-{replies.first}">
          {replies.count.with_noun("new reply", "new replies")}
        </a>
      </p>
    }
    if news.more > 0 {
      <p class="muted">"{news.more.with_commas()} more will show once this has been read."</p>
    }
  </article>
}

view NewsItem(id: Str, item: ShownItem) {
  <div class="news-item">
    match item.event {
      :answer(change) => <Headline icon={icons.puzzle}>"The answer was {change.name}."</Headline>
      :came_in(quote) => {
        <Headline icon={icons.plus}>"Your sentence came into the answer."</Headline>
        <Quoted id={id} quote={quote}/>
      }
      :left(quote) => {
        <Headline icon={icons.minus}>"Your sentence left the answer."</Headline>
        <Quoted id={id} quote={quote}/>
      }
      :retracted(author, reason, steps) => {
        <Headline icon={icons.triangle_alert}>
          if steps.size == 1 {
            "A step was retracted."
          } else {
            "{steps.size} steps were retracted."
          }
        </Headline>
        for step in steps { <Quoted id={id} quote={step}/> }
        <Notice class="warning" icon={icons.undo_2} title="{author.name}'s reason:">
          {reason}
        </Notice>
      }
      :ruled(step, some(ruling)) => {
        <Headline icon={icons.triangle_alert}>
          if ruling.is_struck { "A step was struck." } else { "A step was given a note." }
        </Headline>
        <Quoted id={id} quote={step}/>
        <RulingNotice ruling={ruling}/>
      }
      :ruled(step, none) => {
        <Headline icon={icons.triangle_alert}>"The ruling on a step was lifted."</Headline>
        <Quoted id={id} quote={step}/>
      }
      :decided(quote, outcome) => {
        <Headline icon={icons.flag}>
          "Your complaint was decided. " <VerdictBadge verdict={outcome.verdict}/>
        </Headline>
        <Quoted id={id} quote={quote}/>
        <OutcomeNotice outcome={outcome}/>
      }
    }
    <RelativeTime class="muted" at={item.at} is_past={true}/>
  </div>
}

view Headline(icon: icons.Drawing, children: view()) {
  <p class="headline"><Icon name={icon}/><span>children()</span></p>
}

view Quoted(id: Str, quote: Quote) {
  live source = quote.source

  <blockquote>
    <a href="/questions/{id}?reply={@source.reply}#sentence-{@source.reply}-{@source.sentence}">
      {quote.words}
    </a>
  </blockquote>
}
