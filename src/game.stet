// The conversation with the player: one line in, and some whole lines out. It uses no ports.
import ./command { Command }
import ./deal { Deal }
import ./finale
import ./guide
import ./memories { Memories }
import ./prose { paragraphs }
import ./reckoning
import ./street
import ./walk { Refusal, Walk }

type Stage = walking | over

pub type Game { number: u32, walk: Walk, memories: Memories, stage: Stage = :walking }

pub fn Game.new(number: u32) -> Game {
  Game { number, walk: Walk(Deal.numbered(number)), memories: Memories(number) }
}

pub fn Game.is_over(self) -> Bool { @stage is :over }

pub fn Game.opening(self) -> Text { guide.introduction(@number) + @corner() + @prompt() }

pub fn Game.answer(edit self, line: Str) -> Text {
  reply = match command.parse(line) {
    some(command) => @obey(command) catch Refusal(refusal) { street.refused(refusal, @walk.round) }
    none => paragraphs("The band didn't catch that.")
  }

  "\n" + reply + @prompt()
}

fn Game.obey(edit self, command: Command) -> Text {
  match command {
    :pass => {
      @walk.pass()
      @corner()
    }
    :raise(some(blocks)) => {
      @walk.raise(blocks)
      street.raised(blocks) + @corner()
    }
    :raise(none) => paragraphs(street.raise_range(@walk.round))
    :ask(some(:musician(who))) => {
      need = @walk.challenge(who)
      street.truth(who, @walk.round, need) + @memories.tell(who)
    }
    :ask(some(:leader)) => paragraphs("You're fine. You've been telling everybody so all morning.")
    :ask(none) => paragraphs("Ask whom? There's Cleo, Royal, Junie, Miss Odile and Desmond.")
    :call => {
      ending = @walk.call()
      @stage = :over
      finale.outcome(ending) + reckoning.tell(ending, @number)
    }
    :help => guide.help
    :quit => {
      @stage = :over
      guide.farewell
    }
  }
}

fn Game.corner(self) -> Text { street.corner(@walk, @number) }

fn Game.prompt(self) -> Text {
  match @stage {
    :walking => street.prompt(@walk)
    :over => ""
  }
}
