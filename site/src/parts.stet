// Small views that several screens use.
import icons { Icon }
import ../../src/forum { Problem }

// The car, drawn as a number plate, and the part of it that the question is about.
pub view CarTags(problem: Problem) {
  <div class="row car-tags">
    <span class="plate">
      if problem.year is some(year) { "{year} " }
      if problem.make is not :other { "{problem.make.label} " }
      {problem.model}
    </span>
    <span class="muted">{problem.area.label}</span>
  </div>
}

// What a list shows while it has nothing in it.
pub view Empty(icon: icons.Drawing, title: Str, children: view()) {
  <div class="empty"><Icon name={icon}/><h3>{title}</h3><p>children()</p></div>
}
