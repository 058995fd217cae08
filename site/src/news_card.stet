// All that's new in one thread.
import icons { Icon }
import widgets/relative_time { RelativeTime }
import ../../src/news { ShownItem, ThreadNews }
import ./links
import ./notices { OutcomeNotice, RulingNotice, VerdictBadge }
import ./parts { Notice }
import ./quote_blocks { QuoteBlock }
import ./seen_news { card_id, item_id, replies_id }

// `children` is the card's heading.
pub view NewsCard(news: ThreadNews, children: view()) {
  <article id={card_id(news)} class="card stack news" class.has-alert={news.has_alert}>
    if news.has_alert {
      <div><span class="badge warning"><Icon name={icons.triangle_alert}/>"Alert"</span></div>
    }
    <header class="row">children()</header>
    for item in news.items if item.event is not :came_in(_) | :left(_) {
      <NewsItem id={news.id} item={item}/>
    }
    <OwnSentences news={news} have_come={true}/>
    <OwnSentences news={news} have_come={false}/>
    if news.replies is some(replies) {
      <p id={replies_id(news)} class="headline new-replies">
        <Icon name={icons.messages_square}/>
        <a href={links.to_reply(news.id, replies.first)}>
          {replies.count.with_noun("new reply", "new replies")}
        </a>
      </p>
    }
    if news.more > 0 {
      <p class="muted">"{news.more.with_commas()} more will show once this has been read."</p>
    }
  </article>
}

view NewsItem(id: Str, item: ShownItem) {
  <div id={item_id(item.serial)} class="news-item">
    match item.event {
      :answer(change) => <Headline icon={icons.puzzle}>"The answer was {change.name}."</Headline>
      :came_in(_) | :left(_) => {}  // OwnSentences draws these.
      :retracted(author, reason, steps) => {
        <Headline icon={icons.triangle_alert}>
          if steps.size == 1 {
            "A step was retracted."
          } else {
            "{steps.size} steps were retracted."
          }
        </Headline>
        for step in steps { <QuoteBlock question_id={id} quote={step}/> }
        <Notice class="warning" icon={icons.undo_2} title="{author.name}'s reason:">
          {reason}
        </Notice>
      }
      :edited(author, steps) => {
        <Headline icon={icons.triangle_alert}>
          if steps.size == 1 { "A step" } else { "{steps.size} steps" }
          " may have been corrected."
        </Headline>
        for step in steps { <QuoteBlock question_id={id} quote={step}/> }
        <Notice class="warning" icon={icons.pencil} title="{author.name} edited the reply.">
          "Check it before you go on with the job."
        </Notice>
      }
      :ruled(step, some(ruling)) => {
        <Headline icon={icons.triangle_alert}>
          if ruling.is_struck { "A step was struck." } else { "A step was given a note." }
        </Headline>
        <QuoteBlock question_id={id} quote={step}/>
        <RulingNotice ruling={ruling}/>
      }
      :ruled(step, none) => {
        <Headline icon={icons.triangle_alert}>"The ruling on a step was lifted."</Headline>
        <QuoteBlock question_id={id} quote={step}/>
      }
      :decided(quote, outcome) => {
        <Headline icon={icons.flag}>
          "Your complaint was decided. " <VerdictBadge verdict={outcome.verdict}/>
        </Headline>
        <QuoteBlock question_id={id} quote={quote}/>
        <OutcomeNotice outcome={outcome}/>
      }
    }
    <RelativeTime class="muted" at={item.at} is_past={true}/>
  </div>
}

// Those that came into the answer, or else those that left it, under one line.
view OwnSentences(news: ThreadNews, have_come: Bool) {
  live moves = news.items.filter_map(item => match item.event {
    :came_in(quote) if have_come => some((quote, item))
    :left(quote) if not have_come => some((quote, item))
    else => none
  })

  if @moves.map(((_, item)) => item.at).max() is some(latest) {
    <div class="news-item">
      <Headline icon={if have_come { icons.plus } else { icons.minus }}>
        if @moves.size == 1 { "Your sentence" } else { "{@moves.size} of your sentences" }
        if have_come { " came into the answer." } else { " left the answer." }
      </Headline>
      for (quote, item) in @moves key item.serial {
        <QuoteBlock question_id={news.id} quote={quote} id={item_id(item.serial)}/>
      }
      <RelativeTime class="muted" at={latest} is_past={true}/>
    </div>
  }
}

view Headline(icon: icons.Drawing, children: view()) {
  <p class="headline"><Icon name={icon}/><span>children()</span></p>
}
