// Tells volunteers by mail when there's news of an interview. A mail has only a link, and no name,
// list or answer.
import error
import json { Json }
import smtp
import server/jobs
import server/mail
import server/saved_state { Tx }
import ./interview { Interview }
import ./mail_settings { Mailer }
import ./state { database }

type News = invited | agreed | rearranged | off

News is Json { is_saved = true }

table subject(news: News) -> Str {
  :invited    => "You're invited to talk about slang"
  :agreed     => "Your discussion list is ready"
  :rearranged => "Your interview has a new time or place"
  :off        => "Your interview is off"
}

data Notice { volunteer_id: Text, news: News }

Notice is Json { is_saved = true }

data Notices {}

Notices is jobs.Queue {
  name = "interview_mail"
  Value = Notice
}

fn news_of(was: Interview?, now: Interview) -> News? {
  earlier = was else return :invited
  if now.plan != earlier.plan { return :rearranged }
  if now.stage == earlier.stage { return none }
  match now.stage {
    :agreed => :agreed
    :declined | :canceled | :lapsed => :off
    :invited | :finished => none
  }
}

// Queues a mail about this change for each of the pair, unless they made it.
pub fn announce(edit tx: Tx, was: Interview?, now: Interview) {
  news = news_of(was, now) else return
  if now.first.id != tx.user_id { queue(edit tx, now.first.id, news) }
  if now.second.id != tx.user_id { queue(edit tx, now.second.id, news) }
}

fn queue(edit tx: Tx, volunteer_id: Str, news: News) {
  Notices {}.add(edit tx, volunteer_id, Notice { volunteer_id, news })
}

// Sends what's queued until the server stops. account_mail logs what's wrong with the settings.
pub fn send_queued() {
  (mailer, site_url) = (mail_settings.mailer(), mail_settings.site_url()) catch _ { return }
  Notices {}.run_calls(database, :one_peer, job => send(mailer, site_url, job))
}

fn send(mailer: Mailer, site_url: Href, job: jobs.Job<Notice>) {
  member = database.members().get(job.value.volunteer_id) else return
  if member.disabled { return }

  address =
    smtp.Address.parse_international(member.name) else fail jobs.give_up(error.other("bad address"))
  link: Href = "{site_url}/my-interviews"
  message = smtp.Mail {
    sender: smtp.Mailbox { name: "Same Word, Different Meaning", address: mailer.sender },
    to: [smtp.Mailbox { name: "", address }],
    subject: subject(job.value.news),
    text: "{subject(job.value.news)}.\n\nThe details are at {link}\n",
  }

  jobs.require_sent(mail.try_send_smtp(mailer.relay, job.idempotency_key, message))
}
