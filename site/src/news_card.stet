// All that's new in one thread.
import icons { Icon }
import ../../src/news { ThreadNews }

// `children` is the card's heading.
pub view NewsCard(news: ThreadNews, children: view()) {
  <article class="card stack news">
    <header class="row">children()</header>
    if news.replies is some(replies) {
      <p class="new-replies">
        <Icon name={icons.messages_square}/>
        <a href="/questions/{news.id}?reply={replies.first}#reply-{replies.first}">
          {replies.count.with_noun("new reply", "new replies")}
        </a>
      </p>
    }
  </article>
}
