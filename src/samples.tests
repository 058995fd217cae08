// The questions and replies that tests share.
import ./forum { Problem }

pub fn sunroof() -> Problem {
  Problem {
    title: "How do I free a seized sunroof?",
    story: "It stood in a barn for twenty years. The motor clicks, but the panel won't move.",
    make: :mercedes,
    model: "280 SE",
    year: 1970,
    area: :body,
  }
}
