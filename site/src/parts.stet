// Small views that several screens use.
import icons { Icon }
import ../../src/account { Member }
import ../../src/forum { Problem }
import ../../src/threads { Thread }

pub view MemberLink(member: Member) {
  <a class="member" href="/members/{member.id}">{member.name}</a>
}

// The car, drawn as a number plate, and the part of it that the question is about.
pub view CarTags(problem: Problem) {
  <div class="row car-tags">
    <span class="plate">
      if problem.year is some(year) { "{year} " }
      if problem.make is not :other { "{problem.make.label} " }
      {problem.model}
    </span>
    <span class="muted">{problem.area.label}</span>
  </div>
}

// What a list shows while it has nothing in it.
pub view Empty(icon: icons.Drawing, title: Str, children: view()) {
  <div class="empty"><Icon name={icon}/><h3>{title}</h3><p>children()</p></div>
}

// A remark about the reply or the step that it's in.
pub view Notice(icon: icons.Drawing, title: Str, children: view(), ...p) {
  <p class="notice" ...><Icon name={icon}/><span><strong>{title}</strong> " " children()</span></p>
}

// Leads to the other pages of a list, on a screen whose head has the id "top". `earlier` and
// `later` count the items on those.
pub view PageButtons(
  edit skip: Size,
  per_page: Size,
  earlier: Size,
  later: Size,
  earlier_label: Str,
  later_label: Str,
) {
  fn turn_to(start: Size) {
    @skip = start
    Window.scroll_to("top")
  }

  if earlier + later > 0 {
    <div class="row">
      if earlier > 0 {
        <button on.click={turn_to(max(0, Int(earlier) - per_page))}>{earlier_label}</button>
      }
      if later > 0 {
        <button class="end" on.click={turn_to(earlier + per_page)}>{later_label}</button>
      }
    </div>
  }
}

// Each helper has one of six colors throughout a thread, in the order that they first replied. The
// asker's is 0, which is gray. In a thread of several pages, the colors go by the page.
pub fn color_of(thread: Thread, member: Member) -> Int {
  var helpers = List<Text>()
  authors = thread.posts.map(post => post.author.id)
    + (thread.answer?.steps else []).map(step => step.author.id)
  for id in authors {
    if id != thread.asker.id and not helpers.has(id) { helpers.push(id) }
  }

  helpers.find(member.id).map(index => index % 6 + 1) else 0
}
