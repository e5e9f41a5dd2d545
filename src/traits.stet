// The catalog's facts. A trait is true of the things that its entry lists, and of no others.
import ./things { Thing }

// A player names a trait by its case, so each is one word.
pub type Trait =
  // Parts of the body
  | arms
  | claws
  | ears
  | eyes
  | face
  | feet
  | fingers
  | hands
  | head
  | heart
  | heel
  | legs
  | mouth
  | neck
  | ribs
  | scales
  | shoulders
  | skin
  | spine
  | tail
  | teeth
  | tongue

pub data Entry {
  clue: Text,  // How a riddle words the trait.
  obvious: List<Thing>,
  stretched: List<(Thing, Text)>,  // Each comes with the excuse that makes it true.
}

pub fn Trait.entry(self) -> Entry {
  match self {
    :arms => Entry {
      clue: "I have arms.",
      obvious: [:baby],
      stretched: [
        (:chair, "you rest yours on them"),
        (:lamp, "jointed ones, on a desk"),
        (:shirt, "its sleeves"),
      ],
    }
    :claws => Entry {
      clue: "I have claws.",
      obvious: [:cat, :dog, :parrot],
      stretched: [(:bathtub, "an old one stands on them"), (:hammer, "they pull out nails")],
    }
    :ears => Entry {
      clue: "I have ears.",
      obvious: [:baby, :cat, :dog, :parrot],
      stretched: [
        (:book, "dog-ears mark your place"),
        (:jug, "little pitchers have big ones"),
        (:newspaper, "the boxes beside its title"),
        (:phone, "it hears all that you say"),
        (:television, "rabbit ears, on an old set"),
      ],
    }
    :eyes => Entry {
      clue: "I have an eye or two.",
      obvious: [:baby, :cat, :dog, :goldfish, :parrot],
      stretched: [
        (:cards, "the one-eyed jacks do"),
        (:computer, "its camera"),
        (:door, "its peephole"),
        (:hammer, "the hole that takes the handle"),
        (:needle, "the thread goes through it"),
        (:phone, "its camera"),
        (:potato, "they sprout"),
        (:shoe, "the laces go through them"),
      ],
    }
    :face => Entry {
      clue: "I have a face.",
      obvious: [:baby, :cat, :dog, :goldfish, :parrot],
      stretched: [
        (:cards, "twelve of them, all royal"),
        (:clock, "it shows the time"),
        (:coin, "someone famous lent it"),
        (:hammer, "the side that meets the nail"),
        (:mirror, "it borrows yours"),
      ],
    }
    :feet => Entry {
      clue: "I have a foot or two.",
      obvious: [:baby, :cat, :dog, :parrot],
      stretched: [
        (:bathtub, "an old one has four"),
        (:bed, "the end without the pillow"),
        (:book, "one on every page"),
        (:chair, "they scrape the floor"),
        (:lamp, "its base"),
        (:shoe, "it borrows yours"),
        (:stairs, "where you start to climb"),
        (:table, "one of them always wobbles"),
      ],
    }
    :fingers => Entry {
      clue: "I have fingers.",
      obvious: [:baby],
      stretched: [(:banana, "each one in a bunch is a finger"), (:glove, "four, and a thumb")],
    }
    :hands => Entry {
      clue: "I have a hand or two.",
      obvious: [:baby],
      stretched: [
        (:banana, "a bunch is called a hand"),
        (:cards, "they're dealt"),
        (:clock, "a big one and a little one"),
        (:glove, "it borrows yours"),
      ],
    }
    :head => Entry {
      clue: "I have a head.",
      obvious: [:baby, :cat, :dog, :goldfish, :parrot],
      stretched: [
        (:bed, "the end with the pillow"),
        (:broom, "the end with the bristles"),
        (:coin, "call it in the air"),
        (:guitar, "where the pegs are"),
        (:hammer, "the heavy end"),
        (:key, "the end that you hold"),
        (:stairs, "where the climb ends"),
        (:table, "where the host sits"),
      ],
    }
    :heart => Entry {
      clue: "I have a heart.",
      obvious: [:baby, :cat, :dog, :goldfish, :parrot],
      stretched: [(:cards, "thirteen of them"), (:onion, "under all the layers")],
    }
    :heel => Entry {
      clue: "I have a heel.",
      obvious: [:baby, :shoe],
      stretched: [
        (:guitar, "where the neck meets the body"),
        (:knife, "the back of its edge"),
        (:loaf, "the crusty end"),
        (:saw, "the end by the handle"),
      ],
    }
    :legs => Entry {
      clue: "I have legs.",
      obvious: [:baby, :cat, :dog, :parrot],
      stretched: [
        (:bed, "four short ones"),
        (:chair, "four, and it never walks"),
        (:piano, "three, if it's a grand"),
        (:table, "four, and it never walks"),
      ],
    }
    :mouth => Entry {
      clue: "I have a mouth.",
      obvious: [:baby, :cat, :dog, :goldfish, :parrot],
      stretched: [
        (:balloon, "you put yours to it"),
        (:bottle, "the cork stops it"),
        (:fireplace, "you feed it logs"),
        (:jug, "with a lip for pouring"),
        (:kettle, "at the end of its spout"),
        (:oven, "the tray slides into it"),
      ],
    }
    :neck => Entry {
      clue: "I have a neck.",
      obvious: [:baby, :cat, :dog, :parrot],
      stretched: [
        (:balloon, "you tie it in a knot"),
        (:bottle, "a famously narrow one"),
        (:guitar, "it has frets"),
        (:hammer, "just behind the face"),
        (:jug, "below the lip"),
        (:lamp, "a gooseneck"),
        (:onion, "where the stalk was"),
        (:shirt, "your head goes through it"),
      ],
    }
    :ribs => Entry {
      clue: "I have ribs.",
      obvious: [:baby, :cat, :dog, :goldfish, :parrot],
      stretched: [
        (:guitar, "a maker's name for its sides"),
        (:houseplant, "one down each leaf"),
        (:piano, "they brace the soundboard"),
        (:umbrella, "they hold it open"),
      ],
    }
    :scales => Entry {
      clue: "I have a scale or two.",
      obvious: [:goldfish],
      stretched: [
        (:guitar, "major and minor"),
        (:jug, "marked up its side"),
        (:kettle, "hard water leaves it"),
        (:map, "an inch to the mile"),
        (:piano, "major and minor"),
      ],
    }
    :shoulders => Entry {
      clue: "I have shoulders.",
      obvious: [:baby, :cat, :dog, :parrot],
      stretched: [
        (:bottle, "just below the neck"),
        (:guitar, "on each side of the neck"),
        (:key, "they stop it going in too far"),
        (:shirt, "the hanger holds them up"),
      ],
    }
    :skin => Entry {
      clue: "I have skin.",
      obvious: [:baby, :cat, :dog, :goldfish, :parrot],
      stretched: [
        (:balloon, "thin and tight"),
        (:banana, "people slip on it"),
        (:onion, "thin as paper"),
        (:potato, "best when it's crisp"),
        (:table, "a thin veneer"),
      ],
    }
    :spine => Entry {
      clue: "I have a spine.",
      obvious: [:baby, :cat, :dog, :goldfish, :parrot],
      stretched: [
        (:book, "its title runs down it"),
        (:comb, "the teeth grow from it"),
        (:houseplant, "plenty, if it's a cactus"),
        (:knife, "the blunt edge"),
        (:saw, "the stiff back of a backsaw"),
      ],
    }
    :tail => Entry {
      clue: "I have a tail.",
      obvious: [:cat, :dog, :goldfish, :parrot],
      stretched: [
        (:balloon, "its string"),
        (:coin, "the other side"),
        (:comb, "the thin end, for partings"),
        (:computer, "on its mouse"),
        (:piano, "the far end of a grand"),
        (:shirt, "you tuck it in"),
      ],
    }
    :teeth => Entry {
      clue: "I have teeth.",
      obvious: [:baby, :cat, :dog],
      stretched: [
        (:clock, "on its gears"),
        (:comb, "a row of them, for your hair"),
        (:fork, "its tines"),
        (:key, "they lift the pins of a lock"),
        (:knife, "if it's for bread"),
        (:saw, "they go through wood"),
        (:zipper, "two rows that mesh"),
      ],
    }
    :tongue => Entry {
      clue: "I have a tongue.",
      obvious: [:baby, :cat, :dog, :parrot],
      stretched: [
        (:candle, "of flame"),
        (:fireplace, "many, all of flame"),
        (:shoe, "under the laces"),
        (:zipper, "the tab that you pull"),
      ],
    }
  }
}
