// All that's new in one thread.
import icons { Icon }
import widgets/relative_time { RelativeTime }
import ../../src/news { Quote, ShownItem, ThreadNews }

// `children` is the card's heading.
pub view NewsCard(news: ThreadNews, children: view()) {
  <article class="card stack news">
    <header class="row">children()</header>
    for item in news.items { <NewsItem id={news.id} item={item}/> }
    if news.replies is some(replies) {
      <p class="headline new-replies">
        <Icon name={icons.messages_square}/>
        <a href="/questions/{news.id}?reply={replies.first}#reply-{replies.first}">
          {replies.count.with_noun("new reply", "new replies")}
        </a>
      </p>
    }
    if news.more > 0 {
      <p class="muted">"{news.more.with_commas()} more will show once this has been read."</p>
    }
  </article>
}

view NewsItem(id: Str, item: ShownItem) {
  <div class="news-item">
    <div class="stack">
      match item.event {
        :answer(change) => <Headline icon={icons.puzzle}>"The answer was {change.name}."</Headline>
        :came_in(quote) => {
          <Headline icon={icons.plus}>"Your sentence came into the answer."</Headline>
          <Quoted id={id} quote={quote}/>
        }
        :left(quote) => {
          <Headline icon={icons.minus}>"Your sentence left the answer."</Headline>
          <Quoted id={id} quote={quote}/>
        }
      }
    </div>
    <RelativeTime class="muted" at={item.at} is_past={true}/>
  </div>
}

view Headline(icon: icons.Drawing, children: view()) {
  <p class="headline"><Icon name={icon}/><span>children()</span></p>
}

view Quoted(id: Str, quote: Quote) {
  live source = quote.source

  <blockquote>
    <a href="/questions/{id}?reply={@source.reply}#sentence-{@source.reply}-{@source.sentence}">
      {quote.words}
    </a>
  </blockquote>
}
