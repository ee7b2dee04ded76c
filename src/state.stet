// What the server saves, and the rules that it follows. Rows are held in memory, and each change is
// synced to a log on disk before the reply is sent.
import server/members
import server/saved_state { Tx }
import server/store
import ./breaks
import ./roles { Role }
import ./rules
import ./saved/post_times { PostTimes }
import ./saved/profile { Profile, ProfileIndexes }
import ./saved/question { Addition, Question, QuestionIndexes }
import ./saved/reply { Reply, ReplyIndexes }
import ./saved/subject { Subject, SubjectIndexes }
import ./saved/turn_break { Break, BreakIndexes }

pub type State {
  // A profile's key is its account's id.
  pub profiles: store.Table<Text, Profile, store.InMemory, ProfileIndexes> = store.Table(),
  pub subjects: store.Table<Text, Subject, store.InMemory, SubjectIndexes> = store.Table(),
  pub questions: store.Table<Text, Question, store.InMemory, QuestionIndexes> = store.Table(),
  pub replies: store.Table<Text, Reply, store.InMemory, ReplyIndexes> = store.Table(),
  pub lines: store.Table<Text, List<Text>> = store.Table(),  // members' ids, by subject id
  pub additions: store.Table<(Text, Text), Addition> = store.Table(),  // by question id and id
  pub asked: PostTimes = store.Table(),
  pub replied: PostTimes = store.Table(),
  pub breaks: store.Table<Text, Break, store.InMemory, BreakIndexes> = store.Table(),  // by member
  pub first_misses: store.Table<Text, Text> = store.Table(),  // the question's id, by member
}

pub State is store.Tables { additions as "follow_ups" }

pub fn State.name_of(self, member_id: Str) -> Text { @profiles.get(member_id)?.name else "" }

pub fn State.has_left(self, member_id: Str) -> Bool {
  // The rules and the code both call this, so only this claim would notice a mistake in it.
  claim result == (@profiles.row(member_id) is some(profile) and profile.is_disabled)

  @profiles.get(member_id)?.is_disabled == true
}

// No two questions wait for the same member, whatever the clock says.
pub spec fn State.is_valid(self) -> Bool {
  every id: Text {
    every other_id: Text {
      if @questions.row(id) is some(question)
          and @questions.row(other_id) is some(other)
          and is_waiting(question)
          and is_waiting(other)
          and question.turn?.member_id == other.turn?.member_id {
        id == other_id
      }
    }
  }
}

spec fn is_waiting(question: Question) -> Bool {
  question.status is :unanswered
    and question.turn is some(turn)
    and turn.ending is none
    and not turn.has_answered
}

pub proof fn new_state_is_valid() { claim State {}.is_valid() }

pub const database = saved_state.Database<State>.new()

// Users sign in with an email address that they've shown is theirs. Their session is in a cookie.
pub const store_options: saved_state.Options = saved_state.Options {
  members: members.Options {
    token_transport: :cookie,
    names: :confirmed_emails,
    // So that an admin who leaves can be removed by another.
    top_role: Role.admin.rank(),
  },
}

pub State is saved_state.Stored {
  keeps_members = true
  keeps_jobs = true
  staff_role = Role.steward.rank()  // The lowest rank for an export that takes `Staff`.

  // This runs after every change, and nothing is saved if a rule is broken. Each `proved require`
  // has `stet prove` show that no mutation or job can break that rule. That only works in this
  // function itself, so its sections, which are those of rules.stet, can't be functions of their
  // own.
  fn rules(before: State, after: State, edit tx: Tx) {
    // A new table won't compile until it's listed here, so that nobody forgets to give it a rule.
    State {
      profiles: _,
      subjects: _,
      questions: _,
      replies: _,
      lines: _,
      additions: _,
      asked: _,
      replied: _,
      breaks: _,
      first_misses: _,
    } = after

    // ## Members and subjects

    own_profile_only = tx.keeps_rule(
      "only a steward can change someone else's profile",
      rules.own_profile_only(before, after, tx),
    )
    proved require own_profile_only

    stewards_disable = tx.keeps_rule(
      "only a steward marks a member as disabled or enabled",
      rules.stewards_disable(before, after, tx),
    )
    proved require stewards_disable

    names_are_not_taken = tx.keeps_rule(
      "nobody is given a name that another account has",
      rules.names_are_not_taken(before, after, tx),
    )
    proved require names_are_not_taken

    stewards_keep_subjects = tx.keeps_rule(
      "only a steward can change a subject, and nobody can remove one",
      rules.stewards_keep_subjects(before, after, tx),
    )
    proved require stewards_keep_subjects

    // ## Questions

    questions_stay_as_asked = tx.keeps_rule(
      "a question is asked in the caller's name, and stays as it was asked",
      rules.questions_stay_as_asked(before, after, tx),
    )
    proved require questions_stay_as_asked

    askers_add_to_questions = tx.keeps_rule(
      "only the asker adds to a question, up to ten times while it's open, and that stays",
      rules.askers_add_to_questions(before, after, tx),
    )
    proved require askers_add_to_questions

    stewards_take_down_additions = tx.keeps_rule(
      "only a steward takes an addition down, with a reason, and that's final",
      rules.stewards_take_down_additions(before, after, tx),
    )
    proved require stewards_take_down_additions

    closed_properly = tx.keeps_rule(
      "a question is closed once, by someone who may close it",
      rules.closed_properly(before, after, tx),
    )
    proved require closed_properly

    // ## Replies

    replies_are_allowed = tx.keeps_rule(
      "a reply is written in the caller's name, by someone who may reply",
      rules.replies_are_allowed(before, after, tx),
    )
    proved require replies_are_allowed

    one_unchecked_reply_each = tx.keeps_rule(
      "a member has at most one unchecked reply to a question",
      rules.one_unchecked_reply_each(before, after),
    )
    proved require one_unchecked_reply_each

    replies_stay_as_written = tx.keeps_rule(
      "a reply stays as it was written, unless its author takes it back unchecked",
      rules.replies_stay_as_written(before, after, tx),
    )
    proved require replies_stay_as_written

    stewards_check_replies = tx.keeps_rule(
      "only a steward who isn't the asker can check a reply",
      rules.stewards_check_replies(before, after, tx),
    )
    proved require stewards_check_replies

    verdicts_are_final = tx.keeps_rule(
      "a reply is checked once, unless its question is withdrawn, and only an approval is undone",
      rules.verdicts_are_final(before, after),
    )
    proved require verdicts_are_final

    verdicts_count_additions = tx.keeps_rule(
      "a verdict records how many additions its question had",
      rules.verdicts_count_additions(before, after),
    )
    proved require verdicts_count_additions

    // ## Lines

    helped_go_first = tx.keeps_rule(
      "accepting an answer puts the asker at the front of the line",
      rules.helped_go_first(before, after),
    )
    proved require helped_go_first

    only_help_moves_lines =
      tx.keeps_rule("nothing else changes a line", rules.only_help_moves_lines(before, after, tx))
    proved require only_help_moves_lines

    // ## Turns

    offered_to_next_in_line = tx.keeps_rule(
      "a new question is offered to the next free member in line, for two days",
      rules.offered_to_next_in_line(before, after, tx),
    )
    proved require offered_to_next_in_line

    turns_run_their_course = tx.keeps_rule(
      "a turn stays its member's until they pass, they leave or the time is up",
      rules.turns_run_their_course(before, after, tx),
    )
    proved require turns_run_their_course

    reminded_once = tx.keeps_rule(
      "a turn's reminder is dealt with once, and not in its first 24 hours",
      rules.reminded_once(before, after, tx),
    )
    proved require reminded_once

    disabling_ends_turns = tx.keeps_rule(
      "disabling a member leaves no question held for them",
      rules.disabling_ends_turns(before, after),
    )
    proved require disabling_ends_turns

    only_approval_frees_a_member = tx.keeps_rule(
      "a member hasn't answered until their reply to that question is approved",
      rules.only_approval_frees_a_member(before, after),
    )
    proved require only_approval_frees_a_member

    approval_frees_a_member = tx.keeps_rule(
      "a question stops waiting for a member once their reply is approved",
      rules.approval_frees_a_member(before, after),
    )
    proved require approval_frees_a_member

    // ## Breaks

    own_breaks_only = tx.keeps_rule(
      "a break is set by its own member, for 1 to 90 days if it has an end, or by a second miss",
      rules.own_breaks_only(before, after, tx),
    )
    proved require own_breaks_only

    no_turns_on_a_break = tx.keeps_rule(
      "no question is offered to or held for a member on a break",
      rules.no_turns_on_a_break(before, after),
    )
    proved require no_turns_on_a_break

    // ## Missed turns

    // This one rests on there being only one question that waits for a member.
    misses_are_counted = rules.misses_are_counted(before, after, tx)
    tx.guard_rule("a missed turn is counted, and the second starts a break", misses_are_counted)
    if not tx.skips_proof {
      proved require if before.is_valid() { misses_are_counted }
    }

    only_misses_are_counted = tx.keeps_rule(
      "only a missed turn adds to a count, and a reply, a pass or a break clears it",
      rules.only_misses_are_counted(before, after, tx)
        and rules.taking_part_clears_misses(before, after),
    )
    proved require only_misses_are_counted

    // ## Times

    times_come_from_the_clock = tx.keeps_rule(
      "a reply, a verdict, an addition and an acceptance are dated when they're saved",
      rules.times_come_from_the_clock(before, after, tx),
    )
    proved require times_come_from_the_clock

    // ## Daily limits

    posts_are_counted = tx.keeps_rule(
      "each question and reply of a member's is counted",
      rules.posts_are_counted(before, after, tx),
    )
    proved require posts_are_counted

    only_posts_are_counted = tx.keeps_rule(
      "nothing else changes what's counted",
      rules.only_posts_are_counted(before, after, tx),
    )
    proved require only_posts_are_counted

    within_daily_limits = tx.keeps_rule(
      "a member posts at most 10 questions and 30 replies in 24 hours",
      rules.within_daily_limits(before, after, tx),
    )
    proved require within_daily_limits

    // ## Proved, but never run

    // However late the jobs are, nothing that one member does starts, ends or alters another's
    // break.
    if not tx.skips_proof {
      spec leaves_others_breaks_alone = every id: Text {
        id == tx.user_id
          or breaks.in_force(after, id, tx.now) == breaks.in_force(before, id, tx.now)
      }

      proved require if before.is_valid() { leaves_others_breaks_alone }
    }

    // So no mutation or job relies on the guard in `invariants` to stop it.
    if not tx.skips_proof {
      spec at_most_one_question_waits = after.is_valid()
      proved require if before.is_valid() { at_most_one_question_waits }
    }
  }

  // This runs after the rules, and a new release also runs it on the rows that it starts with.
  fn invariants(before: State, after: State, edit checks: saved_state.Checks) {
    one_each = rules.one_question_at_a_time(before, after)
    checks.guard_rule("at most one question waits for a member", one_each)
    proved require if before.is_valid() and checks.have_passed() and one_each { after.is_valid() }
  }
}
