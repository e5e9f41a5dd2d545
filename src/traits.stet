// The catalog's facts. A trait is true of the things that its entry lists, and of no others.
import ./things { Thing }

// A player names a trait by its case, so each is one word.
pub type Trait =
  // Parts of the body
  | arms
  | claws
  | ears
  | eyes
  | face
  | feet
  | fingers
  | hands
  | head
  | heart
  | heel
  | legs
  | mouth
  | neck
  | ribs
  | scales
  | shoulders
  | skin
  | spine
  | tail
  | teeth
  | tongue
  // What a thing does, and what is done to it
  | bark
  | bite
  | breathe
  | burn
  | changed
  | climb
  | crack
  | cry
  | cut
  | dance
  | drink
  | eat
  | fly
  | fold
  | freeze
  | grow
  | hang
  | open
  | out
  | play
  | purr
  | read
  | roar
  | run
  | set
  | shrink
  | sing
  | sleep
  | strike
  | talk
  | turn
  | walk
  | whistle

pub data Entry {
  clue: Text,  // How a riddle words the trait.
  obvious: List<Thing>,
  stretched: List<(Thing, Text)>,  // Each comes with the excuse that makes it true.
}

pub fn Trait.entry(self) -> Entry {
  match self {
    :arms => Entry {
      clue: "I have arms.",
      obvious: [:baby],
      stretched: [
        (:chair, "you rest yours on them"),
        (:lamp, "jointed ones, on a desk"),
        (:shirt, "its sleeves"),
      ],
    }
    :claws => Entry {
      clue: "I have claws.",
      obvious: [:cat, :dog, :parrot],
      stretched: [(:bathtub, "an old one stands on them"), (:hammer, "they pull out nails")],
    }
    :ears => Entry {
      clue: "I have ears.",
      obvious: [:baby, :cat, :dog, :parrot],
      stretched: [
        (:book, "dog-ears mark your place"),
        (:jug, "little pitchers have big ones"),
        (:newspaper, "the boxes beside its title"),
        (:phone, "it hears all that you say"),
        (:television, "rabbit ears, on an old set"),
      ],
    }
    :eyes => Entry {
      clue: "I have an eye or two.",
      obvious: [:baby, :cat, :dog, :goldfish, :parrot],
      stretched: [
        (:cards, "the one-eyed jacks do"),
        (:computer, "its camera"),
        (:door, "its peephole"),
        (:hammer, "the hole that takes the handle"),
        (:needle, "the thread goes through it"),
        (:phone, "its camera"),
        (:potato, "they sprout"),
        (:shoe, "the laces go through them"),
      ],
    }
    :face => Entry {
      clue: "I have a face.",
      obvious: [:baby, :cat, :dog, :goldfish, :parrot],
      stretched: [
        (:cards, "twelve of them, all royal"),
        (:clock, "it shows the time"),
        (:coin, "someone famous lent it"),
        (:hammer, "the side that meets the nail"),
        (:mirror, "it borrows yours"),
      ],
    }
    :feet => Entry {
      clue: "I have a foot or two.",
      obvious: [:baby, :cat, :dog, :parrot],
      stretched: [
        (:bathtub, "an old one has four"),
        (:bed, "the end without the pillow"),
        (:book, "one on every page"),
        (:chair, "they scrape the floor"),
        (:lamp, "its base"),
        (:shoe, "it borrows yours"),
        (:stairs, "where you start to climb"),
        (:table, "one of them always wobbles"),
      ],
    }
    :fingers => Entry {
      clue: "I have fingers.",
      obvious: [:baby],
      stretched: [(:banana, "each one in a bunch is a finger"), (:glove, "four, and a thumb")],
    }
    :hands => Entry {
      clue: "I have a hand or two.",
      obvious: [:baby],
      stretched: [
        (:banana, "a bunch is called a hand"),
        (:cards, "they're dealt"),
        (:clock, "a big one and a little one"),
        (:glove, "it borrows yours"),
      ],
    }
    :head => Entry {
      clue: "I have a head.",
      obvious: [:baby, :cat, :dog, :goldfish, :parrot],
      stretched: [
        (:bed, "the end with the pillow"),
        (:broom, "the end with the bristles"),
        (:coin, "call it in the air"),
        (:guitar, "where the pegs are"),
        (:hammer, "the heavy end"),
        (:key, "the end that you hold"),
        (:stairs, "where the climb ends"),
        (:table, "where the host sits"),
      ],
    }
    :heart => Entry {
      clue: "I have a heart.",
      obvious: [:baby, :cat, :dog, :goldfish, :parrot],
      stretched: [(:cards, "thirteen of them"), (:onion, "under all the layers")],
    }
    :heel => Entry {
      clue: "I have a heel.",
      obvious: [:baby, :shoe],
      stretched: [
        (:guitar, "where the neck meets the body"),
        (:knife, "the back of its edge"),
        (:loaf, "the crusty end"),
        (:saw, "the end by the handle"),
      ],
    }
    :legs => Entry {
      clue: "I have legs.",
      obvious: [:baby, :cat, :dog, :parrot],
      stretched: [
        (:bed, "four short ones"),
        (:chair, "four, and it never walks"),
        (:piano, "three, if it's a grand"),
        (:table, "four, and it never walks"),
      ],
    }
    :mouth => Entry {
      clue: "I have a mouth.",
      obvious: [:baby, :cat, :dog, :goldfish, :parrot],
      stretched: [
        (:balloon, "you put yours to it"),
        (:bottle, "the cork stops it"),
        (:fireplace, "you feed it logs"),
        (:jug, "with a lip for pouring"),
        (:kettle, "at the end of its spout"),
        (:oven, "the tray slides into it"),
      ],
    }
    :neck => Entry {
      clue: "I have a neck.",
      obvious: [:baby, :cat, :dog, :parrot],
      stretched: [
        (:balloon, "you tie it in a knot"),
        (:bottle, "a famously narrow one"),
        (:guitar, "it has frets"),
        (:hammer, "just behind the face"),
        (:jug, "below the lip"),
        (:lamp, "a gooseneck"),
        (:onion, "where the stalk was"),
        (:shirt, "your head goes through it"),
      ],
    }
    :ribs => Entry {
      clue: "I have ribs.",
      obvious: [:baby, :cat, :dog, :goldfish, :parrot],
      stretched: [
        (:guitar, "a maker's name for its sides"),
        (:houseplant, "one down each leaf"),
        (:piano, "they brace the soundboard"),
        (:umbrella, "they hold it open"),
      ],
    }
    :scales => Entry {
      clue: "I have a scale or two.",
      obvious: [:goldfish],
      stretched: [
        (:guitar, "major and minor"),
        (:jug, "marked up its side"),
        (:kettle, "hard water leaves it"),
        (:map, "an inch to the mile"),
        (:piano, "major and minor"),
      ],
    }
    :shoulders => Entry {
      clue: "I have shoulders.",
      obvious: [:baby, :cat, :dog, :parrot],
      stretched: [
        (:bottle, "just below the neck"),
        (:guitar, "on each side of the neck"),
        (:key, "they stop it going in too far"),
        (:shirt, "the hanger holds them up"),
      ],
    }
    :skin => Entry {
      clue: "I have skin.",
      obvious: [:baby, :cat, :dog, :goldfish, :parrot],
      stretched: [
        (:balloon, "thin and tight"),
        (:banana, "people slip on it"),
        (:onion, "thin as paper"),
        (:potato, "best when it's crisp"),
        (:table, "a thin veneer"),
      ],
    }
    :spine => Entry {
      clue: "I have a spine.",
      obvious: [:baby, :cat, :dog, :goldfish, :parrot],
      stretched: [
        (:book, "its title runs down it"),
        (:comb, "the teeth grow from it"),
        (:houseplant, "plenty, if it's a cactus"),
        (:knife, "the blunt edge"),
        (:saw, "the stiff back of a backsaw"),
      ],
    }
    :tail => Entry {
      clue: "I have a tail.",
      obvious: [:cat, :dog, :goldfish, :parrot],
      stretched: [
        (:balloon, "its string"),
        (:coin, "the other side"),
        (:comb, "the thin end, for partings"),
        (:computer, "on its mouse"),
        (:piano, "the far end of a grand"),
        (:shirt, "you tuck it in"),
      ],
    }
    :teeth => Entry {
      clue: "I have teeth.",
      obvious: [:baby, :cat, :dog],
      stretched: [
        (:clock, "on its gears"),
        (:comb, "a row of them, for your hair"),
        (:fork, "its tines"),
        (:key, "they lift the pins of a lock"),
        (:knife, "if it's for bread"),
        (:saw, "they go through wood"),
        (:zipper, "two rows that mesh"),
      ],
    }
    :tongue => Entry {
      clue: "I have a tongue.",
      obvious: [:baby, :cat, :dog, :parrot],
      stretched: [
        (:candle, "of flame"),
        (:fireplace, "many, all of flame"),
        (:shoe, "under the laces"),
        (:zipper, "the tab that you pull"),
      ],
    }
    :bark => Entry {
      clue: "I have a bark.",
      obvious: [:dog],
      stretched: [
        (:fireplace, "on its logs"),
        (:houseplant, "if it's a little tree"),
        (:parrot, "copied from the dog"),
      ],
    }
    :bite => Entry {
      clue: "I can bite.",
      obvious: [:baby, :cat, :dog, :parrot],
      stretched: [
        (:key, "its cuts are called the bitting"),
        (:knife, "a keen edge does"),
        (:needle, "ask your thumb"),
        (:onion, "when it's raw"),
        (:saw, "into the plank"),
        (:shoe, "when it's new"),
        (:zipper, "if you're careless"),
      ],
    }
    :breathe => Entry {
      clue: "I breathe.",
      obvious: [:baby, :cat, :dog, :goldfish, :parrot],
      stretched: [
        (:balloon, "in once, and out once"),
        (:bottle, "good wine has to"),
        (:egg, "through pores in its shell"),
        (:fireplace, "up the chimney"),
        (:houseplant, "through its leaves"),
        (:shirt, "if it's cotton"),
        (:shoe, "if it's leather"),
      ],
    }
    :burn => Entry {
      clue: "I burn.",
      obvious: [:candle, :fireplace],
      stretched: [
        (:coin, "a hole in your pocket"),
        (:kettle, "careless fingers"),
        (:lamp, "late into the night"),
        (:loaf, "in the toaster"),
        (:onion, "your eyes"),
        (:oven, "the dinner"),
      ],
    }
    :changed => Entry {
      clue: "I get changed.",
      obvious: [:baby, :shirt],
      stretched: [
        (:bed, "fresh sheets"),
        (:calendar, "every January"),
        (:clock, "in spring and in autumn"),
        (:coin, "at the border"),
        (:lamp, "its bulb does"),
        (:television, "from channel to channel"),
        (:towel, "on washing day"),
      ],
    }
    :climb => Entry {
      clue: "I climb.",
      obvious: [:baby, :cat, :parrot],
      stretched: [
        (:balloon, "if you let go"),
        (:houseplant, "if it's ivy"),
        (:oven, "degree by degree"),
        (:stairs, "to the next floor"),
        (:zipper, "up to your chin"),
      ],
    }
    :crack => Entry {
      clue: "I can be cracked.",
      obvious: [:bottle, :egg, :jug, :mirror, :phone, :window],
      stretched: [
        (:book, "when you open it to study"),
        (:computer, "by a hacker"),
        (:door, "open just a little"),
      ],
    }
    :cry => Entry {
      clue: "I cry.",
      obvious: [:baby, :cat, :dog],
      stretched: [
        (:candle, "tears of wax"),
        (:guitar, "it gently weeps"),
        (:houseplant, "if it's a weeping fig"),
        (:sponge, "when it's squeezed"),
        (:tap, "drip by drip"),
        (:window, "on a cold morning"),
      ],
    }
    :cut => Entry {
      clue: "I get cut.",
      obvious: [:banana, :loaf, :onion, :potato],
      stretched: [
        (:cards, "before the deal"),
        (:houseplant, "to grow another"),
        (:key, "by a locksmith"),
        (:newspaper, "for a scrapbook"),
        (:phone, "off, in the middle of a call"),
        (:shirt, "by a tailor"),
      ],
    }
    :dance => Entry {
      clue: "I dance.",
      obvious: [:baby, :parrot],
      stretched: [
        (:balloon, "on its string"),
        (:candle, "its flame does"),
        (:fireplace, "its flames do"),
        (:shoe, "when you do"),
        (:washer, "on the spin cycle"),
      ],
    }
    :drink => Entry {
      clue: "I drink.",
      obvious: [:baby, :cat, :dog, :goldfish, :parrot],
      stretched: [
        (:houseplant, "once a week"),
        (:loaf, "the last of the soup"),
        (:sponge, "whatever you spill"),
        (:towel, "the bathwater off your back"),
        (:washer, "gallons with each load"),
      ],
    }
    :eat => Entry {
      clue: "I eat.",
      obvious: [:baby, :cat, :dog, :goldfish, :parrot],
      stretched: [
        (:candle, "its own wax"),
        (:fireplace, "log after log"),
        (:houseplant, "plant food"),
        (:phone, "your whole evening"),
        (:saw, "through wood"),
        (:television, "your whole evening"),
        (:washer, "one sock of each pair"),
      ],
    }
    :fly => Entry {
      clue: "I fly.",
      obvious: [:balloon, :parrot],
      stretched: [
        (:broom, "with a witch on board"),
        (:calendar, "the days do"),
        (:clock, "time does"),
        (:phone, "in airplane mode"),
        (:stairs, "it comes in flights"),
        (:zipper, "on trousers, it's the fly"),
      ],
    }
    :fold => Entry {
      clue: "I fold.",
      obvious: [:map, :newspaper, :shirt, :towel, :umbrella],
      stretched: [
        (:cards, "on a bad hand"),
        (:chair, "the spare one does"),
        (:computer, "if it's a laptop"),
        (:egg, "gently, into the batter"),
        (:knife, "if it's a penknife"),
        (:parrot, "its wings"),
        (:table, "the picnic one does"),
      ],
    }
    :freeze => Entry {
      clue: "I freeze.",
      obvious: [:fridge],
      stretched: [
        (:cat, "just before it pounces"),
        (:computer, "before you've saved"),
        (:phone, "when you need it most"),
        (:tap, "in a hard winter"),
        (:television, "when you press pause"),
        (:window, "into ferns of frost"),
      ],
    }
    :grow => Entry {
      clue: "I grow.",
      obvious: [:baby, :banana, :cat, :dog, :goldfish, :houseplant, :onion, :parrot, :potato],
      stretched: [
        (:balloon, "with every breath"),
        (:fireplace, "its fire does, when it's fed"),
        (:loaf, "as the dough rises"),
        (:sponge, "when it's wet"),
      ],
    }
    :hang => Entry {
      clue: "I hang.",
      obvious: [:calendar, :clock, :map, :mirror, :shirt, :towel],
      stretched: [
        (:banana, "in a bunch"),
        (:computer, "when a program sticks"),
        (:door, "on its hinges"),
        (:key, "on a hook"),
        (:parrot, "upside down, for fun"),
        (:phone, "up"),
      ],
    }
    :open => Entry {
      clue: "I open and close.",
      obvious: [
        :book,
        :bottle,
        :door,
        :fridge,
        :newspaper,
        :oven,
        :umbrella,
        :washer,
        :window,
        :zipper,
      ],
      stretched: [
        (:computer, "window after window"),
        (:houseplant, "its flowers do"),
        (:kettle, "its lid does"),
        (:knife, "if it's a penknife"),
        (:map, "though never the same way twice"),
        (:piano, "its lid does"),
        (:tap, "a plumber would say so"),
      ],
    }
    :out => Entry {
      clue: "I go out.",
      obvious: [:baby, :cat, :dog],
      stretched: [
        (:candle, "with one puff"),
        (:fireplace, "if nobody feeds it"),
        (:lamp, "at bedtime"),
        (:newspaper, "to its readers"),
        (:shirt, "of fashion"),
        (:shoe, "whenever you do"),
        (:umbrella, "only when it rains"),
      ],
    }
    :play => Entry {
      clue: "I play.",
      obvious: [:baby, :cat, :dog, :parrot],
      stretched: [
        (:cards, "poker or patience"),
        (:computer, "games and films"),
        (:guitar, "chords"),
        (:mirror, "tricks with the light"),
        (:phone, "your songs"),
        (:piano, "sonatas"),
        (:television, "old films"),
      ],
    }
    :purr => Entry {
      clue: "I purr.",
      obvious: [:cat],
      stretched: [
        (:computer, "its fan does"),
        (:fridge, "all night long"),
        (:washer, "on a gentle cycle"),
      ],
    }
    :read => Entry {
      clue: "I get read.",
      obvious: [:book, :calendar, :map, :newspaper],
      stretched: [
        (:cards, "by a fortune teller"),
        (:clock, "at a glance"),
        (:computer, "its disk does"),
        (:jug, "at the half-pint mark"),
        (:phone, "message by message"),
      ],
    }
    :roar => Entry {
      clue: "I can roar or growl.",
      obvious: [:cat, :dog],
      stretched: [
        (:fireplace, "with a good blaze"),
        (:guitar, "through an amplifier"),
        (:saw, "if it has a motor"),
        (:television, "when a goal goes in"),
        (:washer, "on the spin cycle"),
      ],
    }
    :run => Entry {
      clue: "I run.",
      obvious: [:baby, :cat, :dog],
      stretched: [
        (:bathtub, "someone runs it for you"),
        (:candle, "its wax does"),
        (:clock, "sometimes fast"),
        (:computer, "programs"),
        (:egg, "if it's soft-boiled"),
        (:fridge, "so you'd better catch it"),
        (:newspaper, "a story"),
        (:phone, "out of charge"),
        (:stairs, "from floor to floor"),
        (:tap, "hot and cold"),
        (:washer, "through its cycle"),
        (:zipper, "up and down its track"),
      ],
    }
    :set => Entry {
      clue: "I get set.",
      obvious: [:clock, :oven, :table],
      stretched: [
        (:book, "in type"),
        (:egg, "as it cooks"),
        (:fireplace, "with kindling"),
        (:newspaper, "in type"),
        (:saw, "its teeth are bent left and right"),
        (:television, "it even is a set"),
      ],
    }
    :shrink => Entry {
      clue: "I get smaller.",
      obvious: [:candle, :pencil],
      stretched: [
        (:balloon, "after the party"),
        (:broom, "as its bristles wear"),
        (:calendar, "page by page"),
        (:knife, "each time it's sharpened"),
        (:loaf, "slice by slice"),
        (:shirt, "in a hot wash"),
        (:sponge, "as it dries"),
      ],
    }
    :sing => Entry {
      clue: "I sing.",
      obvious: [:baby, :parrot],
      stretched: [
        (:guitar, "in good hands"),
        (:kettle, "as it boils"),
        (:phone, "when someone calls"),
        (:piano, "in good hands"),
        (:saw, "if you play it with a bow"),
        (:television, "on a talent show"),
      ],
    }
    :sleep => Entry {
      clue: "I sleep.",
      obvious: [:baby, :cat, :dog, :goldfish, :parrot],
      stretched: [
        (:bed, "it sleeps two"),
        (:computer, "when you leave it alone"),
        (:houseplant, "through the winter"),
        (:phone, "when its screen goes dark"),
        (:television, "on standby"),
      ],
    }
    :strike => Entry {
      clue: "I strike.",
      obvious: [:hammer],
      stretched: [
        (:cat, "at anything that dangles"),
        (:clock, "the hour"),
        (:guitar, "a chord"),
        (:piano, "a felt hammer for each note"),
      ],
    }
    :talk => Entry {
      clue: "I talk.",
      obvious: [:baby, :parrot],
      stretched: [
        (:book, "it speaks volumes"),
        (:clock, "it tells the time"),
        (:coin, "money does"),
        (:computer, "to other computers"),
        (:mirror, "to a wicked queen"),
        (:newspaper, "of the town"),
        (:phone, "in your friends' voices"),
        (:television, "whether you listen or not"),
      ],
    }
    :turn => Entry {
      clue: "I turn.",
      obvious: [:key, :tap, :washer],
      stretched: [
        (:banana, "brown"),
        (:book, "a page at a time"),
        (:calendar, "every month"),
        (:clock, "its hands do"),
        (:coin, "over and over, when it's tossed"),
        (:dog, "three times before lying down"),
        (:door, "on its hinges"),
        (:houseplant, "toward the sun"),
        (:stairs, "at the landing"),
      ],
    }
    :walk => Entry {
      clue: "I go for walks.",
      obvious: [:baby, :dog],
      stretched: [
        (:cat, "alone, at night"),
        (:map, "in a hiker's pocket"),
        (:shoe, "every one that you take"),
        (:umbrella, "the wet ones"),
        (:washer, "across the floor, when it spins"),
      ],
    }
    :whistle => Entry {
      clue: "I whistle.",
      obvious: [:kettle, :parrot],
      stretched: [
        (:bottle, "if you blow across it"),
        (:fireplace, "when the wind's in the chimney"),
        (:window, "in a gale"),
      ],
    }
  }
}
