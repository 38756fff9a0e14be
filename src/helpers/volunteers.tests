// What a volunteer does in a scene: answering, and replying to invitations.
import calls { ExportCall, Seen }
import server/scenarios { TestClient }
import ../../share/wording { Answer }
import ../answers { Question }
import ../invitations { Invitation }

pub fn question_about(volunteer: TestClient, phrase: Str) -> Question {
  asked = volunteer.send(Server.answers.questions())
  copy (asked.first_where(question => question.wording.phrase == phrase) else panic("not asked"))
}

// Returns the call that would give this answer.
pub fn answering(volunteer: TestClient, phrase: Str, answer: Answer) -> ExportCall<()> {
  question = question_about(volunteer, phrase)
  Server.answers.give(question.id, Seen.of(question.wording), answer)
}

pub fn choose(volunteer: TestClient, phrase: Str, answer: Answer) {
  volunteer.send(answering(volunteer, phrase, answer))
}

// The sheet has their answers to salty, bet, dead and extra, or to the first few.
pub fn fill_in(volunteer: TestClient, sheet: [Answer?]) {
  phrases = ["salty", "bet", "dead", "extra"]
  for i, given in sheet {
    if given is some(answer) { choose(volunteer, phrases[i], answer) }
  }
}

pub fn newest_invitation(volunteer: TestClient) -> Invitation {
  copy volunteer.send(Server.invitations.mine())[0]
}

pub fn accept_newest(volunteer: TestClient) {
  invitation = newest_invitation(volunteer)
  volunteer.send(Server.invitations.accept(invitation.id, Seen.of(invitation.plan)))
}

pub fn decline_newest(volunteer: TestClient) {
  invitation = newest_invitation(volunteer)
  volunteer.send(Server.invitations.decline(invitation.id, Seen.of(invitation.stage)))
}

pub fn list_of(volunteer: TestClient) -> List<Text> {
  newest_invitation(volunteer).list.map(item => item.phrase)
}
