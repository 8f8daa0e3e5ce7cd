// What the game's claims mean. This is kept apart from the moves, so that a slip in a move can't
// change its claim too. Only the first two functions run, to check a save as it loads.
part of game

// He has rehearsed the phrase. The people that the remark names are those of its scene, and he
// trusts them.
fn may_perform(known: Memory, trusted: Trust, remark: Performance) -> Bool {
  opening = remark.opening
  known.is_rehearsed(remark.phrase)
    and opening.scene.audience == opening.audience
    and (opening.speaker == opening.audience or opening.speaker == opening.scene.speaker)
    and trusted.trusts(opening.audience)
    and trusted.trusts(opening.speaker)
}

fn is_in_character(line: Line, known: Memory, trusted: Trust, scene: Scene) -> Bool {
  match line {
    :remark(it) | :retort(it) => it.opening.scene == scene and may_perform(known, trusted, it)
    :mutter(id) => scene.is_empty() and known.is_rehearsed(id) and known.remembers(id)
    :uptake(:picked_up(ids)) => ids.all(id => known.has(id))
    else => true
  }
}

// He makes no remark while he's covered or the scene is stopped, nor a forgotten or banned one.
pub spec fn Game.has_performed_only_when_free(self, before: Game) -> Bool {
  @performances == before.performances or @was_free_to_perform(before)
}

// This goes by the scoldings that he was given, and not by the bans that the code looks up.
spec fn Game.was_free_to_perform(self, before: Game) -> Bool {
  remark = @performances.last() else return false
  was_stopped = before.is_in_uproar() or before.progress.phase == :stormed_out
  @performances == before.performances + [remark]
    and @progress.phase == :unanswered
    and not @memory.forgotten.has(remark.phrase)
    and not (before.is_covered or @is_covered)
    and not (was_stopped and @scene == before.scene)
    and every at, answer in before.answers {
      scolded = before.performances[at]
      answer != :scolding
        or not @memory.is_same_phrase(scolded.phrase, remark.phrase)
        or scolded.opening.audience != @scene.audience
    }
}

pub spec fn Game.has_undone_no_forgetting(self, before: Game) -> Bool {
  every id in before.memory.forgotten { @memory.forgotten.has(id) }
}

// A new phrase has an old one's words only if that's forgotten, and they've just been said whole.
pub spec fn Game.has_gained_no_second_copy(self, before: Game) -> Bool {
  @memory.has_only_been_retaught(before.memory.phrases.size, before.memory.heard.size)
}

pub spec fn Game.has_kept_each_answer(self, before: Game) -> Bool {
  every at, answer in before.answers { @answers.get(at) == answer }
}

// Whoever has stormed out is gone for the rest of the scene.
pub spec fn Game.has_undone_no_walkout(self, before: Game) -> Bool {
  if @scene == before.scene and before.progress.phase == :stormed_out {
    @progress.phase == :stormed_out
  }
}

// An uproar lasts for the rest of the scene unless it's answered.
pub spec fn Game.has_let_no_uproar_lapse(self, before: Game) -> Bool {
  if @scene == before.scene and before.is_in_uproar() {
    @is_in_uproar() or @answers.has(before.performances.size - 1)
  }
}

// All that one move may do to his trust, to what he has heard and to what he has rehearsed. Unless
// it changes the scene or adds a typed line, it can do no more than a cracker does.
pub spec fn Game.is_one_move_on_from(self, before: Game) -> Bool {
  if @scene != before.scene {
    @has_only_rehearsed_since(before)
  } else if @lines.get(before.lines.size) is some(:typed(line)) {
    @has_only_heard_since(before, words.sentences(line))
  } else {
    is_fed = @progress.has_had_cracker and not before.progress.has_had_cracker
    @memory.heard == before.memory.heard
      and @memory.phrases == before.memory.phrases
      and every person: Person {
        gain = if is_fed and before.stranger() == person { 1 } else { 0 }
        @trust.points(person) == before.trust.points(person) + gain
      }
  }
}

spec fn Game.has_only_rehearsed_since(self, before: Game) -> Bool {
  identical(@trust, before.trust)
    and @memory.heard == before.memory.heard
    and @memory.has_kept(before.memory)
    and every id in 0..@memory.phrases.size {
      @memory.times_rehearsed(id) == before.memory.times_rehearsed(id) + @unheard.count_of(id)
    }
}

spec fn Game.has_only_heard_since(self, before: Game, line: [Sentence]) -> Bool {
  heard = line.map(sentence => Heard { sentence, scene: before.scene, day: before.day })
  @memory.heard == before.memory.heard + heard
    and @memory.has_only_learned_since(before.memory)
    and @has_weighed_up(before, words.tone(line))
    and every person: Person {
      before.scene.audience == person or @trust.points(person) == before.trust.points(person)
    }
}

// Shouting costs a stranger a point. Each of the first two calm lines that he hears uncovered in a
// visit earns one. The 2 is written out, so that a slip in `gentle_words_per_visit` can't change
// the claim too.
spec fn Game.has_weighed_up(self, before: Game, tone: Tone) -> Bool {
  person = before.stranger() else return identical(@trust, before.trust)
  is_gentle = tone == :calm and not before.is_covered and before.progress.gentle_words < 2
  gain = if is_gentle { 1 } else if tone == :frightening { -1 } else { 0 }
  @trust.points(person) == max(before.trust.points(person) + gain, 0)
    and @progress.gentle_words == before.progress.gentle_words + max(gain, 0)
}

spec fn Game.has_performed_since(self, before: Game) -> Bool {
  @performances.last() is some(remark)
    and @performances == before.performances + [remark]
    and before.memory.is_rehearsed(remark.phrase)
    and remark.opening.scene == @scene
    and remark.opening.day == @day
    and @lines.has(:remark(remark))
}

// Whatever he has said after this person's line was the best choice, even if that was nothing.
spec fn Game.chose_well(
  self,
  speaker: Person,
  line: Str,
  past: [Performance],
  standard: Int,
) -> Bool {
  audience = @scene.audience else return true
  opening = Opening { scene: @scene, day: @day, audience, speaker, line }
  remark = if @has_spoken_after(speaker, past) { @performances.last() } else { none }
  if @trust.trusts(audience) and not @is_covered {
    choice.is_best_choice(remark, @memory, @training, opening, past, standard)
  } else {
    remark is none
  }
}

spec fn Game.chose_well_at_cue(self, past: [Performance], standard: Int) -> Bool {
  if @scene.audience is some(audience) and @beat() is some(beat) {
    @chose_well(audience, beat.cue, past, standard)
  } else {
    @performances == past
  }
}

spec fn Game.has_spoken_after(self, speaker: Person, past: [Performance]) -> Bool {
  @performances.size > past.size and @performances[past.size].opening.speaker == speaker
}

// The audience storms out of an uproar unless he's scolded, or it's the first denial that they
// hear.
spec fn Game.has_taken(self, answer: Answer, audience: Person, before: Game) -> Bool {
  is_first_denial = answer == :denial and every at, earlier in before.answers {
    earlier != :denial or before.performances[at].opening.audience != audience
  }

  if before.is_in_uproar() and answer != :scolding and not is_first_denial {
    @progress.phase == :stormed_out and every person: Person {
      @walkouts.get(person)
        == if person == audience { some(@day) } else { before.walkouts.get(person) }
    }
  } else {
    @progress.phase == :talk and identical(@walkouts, before.walkouts)
  }
}

pub spec fn Game.has_only_been_overheard_since(self, before: Game) -> Bool {
  identical(self, Game { ..before, lines: @lines, unheard: @unheard, overheard: @overheard })
}

spec fn Game.has_only_spoken_since(self, before: Game) -> Bool {
  identical(self, Game {
    ..before,
    lines: @lines,
    performances: @performances,
    progress: Progress { ..before.progress, standard: @progress.standard, phase: @progress.phase },
  })
}
