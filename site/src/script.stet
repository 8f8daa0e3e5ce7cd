// What the audience says in each scene. None of it is typed, so the parrot learns none of it.
import ./scenes { Scene }

// A cue, and a reply to offer a player who's stuck. The replies share words on purpose.
pub data Beat { cue: Text, idea: Text }

fn beat(cue: Str, idea: Str) -> Beat { Beat { cue, idea } }

// Each day starts further down the list, and the audience falls quiet once it has said them all.
pub fn beat_at(scene: Scene, day: Int, turn: Int) -> Beat? {
  all = beats(scene)
  if turn >= all.size { return none }
  all.get(((day - 1) * 2 + turn) % all.size)
}

fn beats(scene: Scene) -> List<Beat> {
  match scene {
    :toast => [
      beat("Dennis, what’s that smell?", "The toast is on fire again!"),
      beat("Is breakfast meant to be black?", "Just bury it under the patio!"),
      beat("Whose fault is this?", "I blame your mother!"),
      beat("What will the landlord say?", "The landlord must never know!"),
      beat("Are you going to eat that?", "My breakfast is a bloody disgrace!"),
    ]
    :phone => [
      beat("If that’s my boss, where am I?", "Dennis is in bed with a cold!"),
      beat("Is it your mother again?", "Your mother is a lovely old lady!"),
      beat("Is it about the rent?", "The rent is in the post!"),
      beat("Who do you keep calling darling?", "I love you too, darling!"),
      beat("Are you gossiping about the vicar?", "The vicar ran off with the raffle money!"),
    ]
    :keys => [
      beat("Where did you last see them?", "I hid them in the oven!"),
      beat("What’s that under the sofa?", "There is a dead rat under the sofa!"),
      beat("Could somebody have taken them?", "Somebody stole my keys!"),
      beat("Why is it always my fault?", "You are a useless great pudding!"),
      beat("Who was here last?", "The milkman was in the kitchen!"),
    ]
    :leaving => [
      beat("What will you tell your boss this time?", "My boss is a dreadful dragon!"),
      beat("Have you got everything?", "I left my trousers in the car!"),
      beat("Will you be home for dinner?", "I will be at the pub with Keith!"),
      beat("Why are you taking your golf clubs?", "I am going to a very important meeting!"),
      beat("Aren’t you forgetting something?", "Give me a kiss, you gorgeous thing!"),
    ]
    :dinner => [
      beat("Well? How is my casserole?", "This casserole is a crime!"),
      beat("Can you guess the secret ingredient?", "It tastes like the carpet!"),
      beat("Any news of your mother?", "Gran has all her money in the teapot!"),
      beat("What shall I cook tomorrow?", "Please never cook for me again!"),
      beat("What do you really think of me?", "You are the love of my life!"),
    ]
    :television => [
      beat("Are we winning?", "The referee is drunk!"),
      beat("Is that man supposed to be lying down?", "Get up, you lazy great fraud!"),
      beat("Was that a foul?", "That was murder in broad daylight!"),
      beat("Didn’t you have work to do tonight?", "To hell with the report!"),
      beat("Is he any good, that one?", "My gran could do that with no teeth!"),
    ]
    :gran => [
      beat("What do you two say about me when I’m not here?", "We say you are a marvel."),
      beat("Where has my old vase got to?", "The vase is in a safe place."),
      beat("Do you think I’m getting old?", "You are a marvel for your age."),
      beat("Who should I leave my money to?", "Your money is in a safe place."),
      beat("Is Dennis still doing the cooking?", "We are being very brave about it."),
    ]
    :neighbor => [
      beat("Who was that at your door this morning?", "It was only the milkman."),
      beat("And how is your husband, dear?", "My husband is in a good mood."),
      beat("What was all that noise in the night?", "It was only the pipes."),
      beat("Any little secret you’d like to share?", "We have nothing to hide."),
      beat("What have you heard about the vicar?", "The vicar is a good man."),
    ]
    :vicar => [
      beat("Why haven’t we seen you in church?", "I have been in bed with my back."),
      beat("What did you make of my sermon?", "It was a great comfort to me."),
      beat("Is there anything you wish to confess?", "I have nothing to confess."),
      beat("Have you any money for the roof?", "The money is in the post."),
      beat("And does the bird know any hymns?", "The bird has never said a word."),
    ]
    :landlord => [
      beat("Where is my rent?", "The rent is in the post."),
      beat("Has there been a fire in here?", "The wall has always been like that."),
      beat("Is that a pet?", "That is a very realistic lamp."),
      beat("What happened to the carpet?", "The carpet has always been like that."),
      beat("Anything else your landlord should know?", "We have nothing to hide."),
    ]
    :boss => [
      beat("Where were you all morning, Dennis?", "I was in a very long meeting."),
      beat("What has become of my report?", "The report is in the car."),
      beat("What do you honestly think of your boss?", "You are an example to us all."),
      beat("Weren’t you in bed with a cold?", "I was in a very bad way."),
      beat("Where do you see yourself in five years?", "I love my job."),
    ]
    :inspector => [
      beat("Where were you on Tuesday night?", "I was in bed with a book."),
      beat("What’s under the new patio?", "There is nothing under the patio."),
      beat("Who took the raffle money?", "I know nothing about the money."),
      beat("When did you last see the milkman?", "I know nothing about the milkman."),
      beat("Does the bird have anything to add?", "The bird has never said a word."),
    ]
    :lights_out => [
      beat("Did you put the cat out?", "I put the cat in the shed!"),
      beat("What are you thinking about?", "I am thinking about the postman!"),
      beat("Do I really snore?", "You snore like a drunk walrus!"),
      beat("Do you think that bird listens to us?", "That bird knows too much!"),
      beat("Do you still love me?", "I love you more than gin!"),
    ]
    :out_at_work | :asleep => []
  }
}
