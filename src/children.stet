// The children who may be out in the yard.

pub const rival_name = "Wren"

// A greeting follows the child's name.
pub table Child | greeting: Str {
  ada           | "drops her skipping rope and joins the push."
  bo            | "joins the push, with only one glove."
  cleo          | "joins the push, and starts giving orders."
  dev           | "puts his sandwich in his pocket and joins the push."
  elif          | "gets up from her snow angel and joins the push."
  finn          | "joins the push, backward, with his shoulders."
  gus           | "was told to stay dry. He joins the push."
  hana          | "marks her place in her book and joins the push."
  ivo           | "has never seen snow before. He joins the push."
  juno          | "takes a run-up and joins the push."
  kofi          | "wipes his glasses and joins the push."
  lena          | "says that it's babyish, and joins the push."
  milo          | "joins the push, and does the engine noises."
  noor          | "winds her scarf once more and joins the push."
  otto          | "was waiting to be asked. You ask. He joins the push."
  pia           | "is the smallest in the school. She joins the push."
}

// This follows the child's name too.
pub table goodbye(child: Child) -> Str {
  :ada  => "gives her skipping rope to someone in the infants."
  :bo   => "finds his other glove, poking out of the side of it."
  :cleo => "draws up a rota for standing between it and the sun."
  :dev  => "saves you half a sandwich, without saying why."
  :elif => "moves to the coast, and writes to ask how it's doing."
  :finn => "pats it each morning, when he thinks nobody's looking."
  :gus  => "gets over his cold, and says that it was worth it."
  :hana => "lends you her book, and says there's no hurry."
  :ivo  => "keeps a piece in the freezer, behind the peas."
  :juno => "can jump right over it now, and wishes she couldn't."
  :kofi => "measures it every Friday, until he'd rather not know."
  :lena => "says that she won't miss this place. She says it twice."
  :milo => "is going to a different school. He tells the ball first."
  :noor => "ties her scarf around it, and goes home with a cold neck."
  :otto => "doesn't wait to be asked any more."
  :pia  => "promises to look after the yard when you've gone."
}

// Every name has at most four letters, so that it fits in a square of the map.
pub fn Child.first_name(self) -> Text { "{@name[..1].upper_ascii()}{@name[1..]}" }

expect Child.hana.first_name() == "Hana"
expect Child.all.all(child => child.first_name().size <= 4)
