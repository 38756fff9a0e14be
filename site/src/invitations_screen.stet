// A volunteer's invitations, and the discussion list of each that both have accepted.
import calls { Seen }
import icons { Icon }
import widgets/dialog
import ../../src/account
import ../../src/invitations { Invitation, ListItem }
import ./layout { Shell }
import ./parts { PairAvatars }
import ./plans { PlanLines }
import ./stages { StageBadge }

view InvitationsScreen() at "/my-interviews" in Shell {
  live mine = await Server.invitations.mine()
  live account_holder = await Server.account.me()

  <title>"My interviews"</title>
  <hgroup class="reading-width">
    <h1>"My interviews"</h1>
    <p>"Talks with people who use your words to mean something else."</p>
  </hgroup>
  if @account_holder.is_on_break {
    <div class="alert reading-width">
      <p>
        "You're on a break, so you'll get no new invitations. " <a href="/account">"Change that"</a>
      </p>
    </div>
  } else if @mine.is_empty() {
    <div class="empty reading-width">
      <p>"You have no invitations yet. The more that you answer, the likelier a match is."</p>
      <a class="button" href="/my-words">"Go to my words"</a>
    </div>
  }
  for invitation in @mine.sorted_by(it => not it.stage.is_open()) {
    <InvitationCard invitation={invitation}/>
  }
}

view InvitationCard(invitation: Invitation) {
  <article class="card stack reading-width">
    <div class="row">
      <PairAvatars first={invitation.me.name} second={invitation.partner.name}/>
      <h2>"You & {invitation.partner.name}"</h2>
      <span class="end"><StageBadge stage={invitation.stage}/></span>
    </div>
    <PlanLines plan={invitation.plan}/>
    <p role="status">{explanation(invitation)}</p>
    if not invitation.list.is_empty() { <DiscussionList items={invitation.list}/> }
    if invitation.stage.is_open() { <Replies invitation={invitation}/> }
  </article>
}

fn explanation(invitation: Invitation) -> Text {
  Invitation { me, partner, .. } = invitation
  match invitation.stage {
    :invited if invitation.is_repeat => "You've both accepted an earlier invitation, so this one can't be accepted. Another list could give away your meanings."
    :invited if invitation.has_time_passed =>
      "That time has passed. A researcher can set a new one."
    :invited if me.has_accepted =>
      "You've accepted. You'll get the list when {partner.name} does too."
    :invited if partner.has_accepted =>
      "{partner.name} has accepted. If you do too, you'll both get the list."
    :invited =>
      "Would you like to talk? If you both accept, you'll get a list of expressions to discuss."
    :agreed => "You both use these, but you mean different things. Can you work out what {partner.name} means?"
    :finished => "Thank you for taking part."
    :declined if me.has_dropped_out => "You've dropped out of this interview."
    :declined => "{partner.name} can't take part, so this interview is off."
    :canceled => "A researcher has canceled this interview."
    :lapsed => "By the time that you had both accepted, nothing was left to discuss."
  }
}

view DiscussionList(items: [ListItem]) {
  <ol aria-label="Discussion list">
    for i, item in items key i {
      <li>
        <span class="phrase">{item.phrase}</span>
        if item.is_covered {
          <span class="badge success"><Icon name={icons.check}/>"Covered"</span>
        }
      </li>
    }
  </ol>
}

view Replies(invitation: Invitation) {
  live decision = calls.deciding_on(invitation.plan)

  fn decline() {
    question = "Call off your talk with {invitation.partner.name}?"

    // The warning is for this stage, so the server refuses if that changes while they read it.
    // allow(unchecked-edit): the question below is worded from this same value
    seen = Seen.of(invitation.stage)
    detail = match invitation.stage {
      :agreed => "This is final: you two can't be invited together again. A researcher can rearrange it instead."
      else => if invitation.is_repeat { "" } else { "Only a researcher can invite you again." }
    }

    if await dialog.confirm(
      question,
      detail: detail,
      accept: "Call it off",
      decline: "Keep it",
      is_destructive: true,
    ) {
      await Server.invitations.decline(invitation.id, seen)
    }
  }

  <div class="row">
    if not (invitation.me.has_accepted or invitation.has_time_passed or invitation.is_repeat) {
      <button
        class="primary"
        on.click={await Server.invitations.accept(invitation.id, @decision.seen)}
      >
        "Accept"
      </button>
    }
    <button on.click={await decline()}>
      if invitation.me.has_accepted { "Withdraw" } else { "Decline" }
    </button>
  </div>
}
