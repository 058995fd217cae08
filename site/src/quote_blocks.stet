// A sentence that's quoted away from its reply, with a link back to it.
import ../../src/quotes { Citation, Quote }
import ./links

pub view QuoteBlock(question_id: Str, quote: Quote, ...blockquote) {
  <blockquote ...>
    <a href={links.to_sentence(question_id, quote.source, quote.is_edited_out)}>{quote.words}</a>
  </blockquote>
}

pub view CitationBlock(about: Citation) {
  <blockquote>
    <p>{about.words}</p>
    <small class="muted">
      "{about.author.name}, in "
      <a href={links.to_sentence(about.question_id, about.source, about.is_edited_out)}>
        {about.title}
      </a>
    </small>
  </blockquote>
}
