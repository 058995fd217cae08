// The questions and replies that tests share.
import server/scenarios { TestClient }
import ./forum { Problem }
import ./questions

pub fn sunroof() -> Problem {
  Problem {
    title: "How do I free a seized sunroof?",
    story: "It stood in a barn for twenty years. The motor clicks, but the panel won't move.",
    make: :mercedes,
    model: "280 SE",
    year: 1970,
    area: :body,
  }
}

// Has the member ask about the sunroof, and returns the question's id.
pub fn asked(asker: TestClient) -> Text { asker.send(Server.questions.ask(sunroof())) }
