// The catalog's facts. A trait is true of the things that its entry lists, and of no others.
import ./things { Thing }

// A player names a trait by its case, so each is one word.
pub type Trait =
  // Parts of the body
  | arms
  | claws
  | ears
  | eyes
  | face
  | feet
  | fingers
  | hands
  | head
  | heart
  | heel
  | legs
  | mouth
  | neck
  | ribs
  | scales
  | shoulders
  | skin
  | spine
  | tail
  | teeth
  | tongue
  // What a thing does, and what is done to it
  | bark
  | bite
  | breathe
  | burn
  | changed
  | climb
  | crack
  | cry
  | cut
  | dance
  | drink
  | eat
  | fly
  | fold
  | freeze
  | grow
  | hang
  | open
  | out
  | play
  | purr
  | read
  | roar
  | run
  | set
  | shrink
  | sing
  | sleep
  | strike
  | talk
  | turn
  | walk
  | whistle
  // What a thing has, what it's made of, and where it belongs
  | alive
  | blade
  | bulb
  | buttons
  | cloth
  | coat
  | collar
  | dates
  | eaten
  | frame
  | glass
  | handle
  | keys
  | kitchen
  | leaves
  | light
  | lock
  | metal
  | numbers
  | pages
  | pair
  | paper
  | peel
  | plug
  | pocket
  | point
  | ring
  | sheets
  | stories
  | strings
  | warm
  | water
  | wet
  | wood

// Finds the trait that a lower-case word names, with or without a final "s".
pub fn Trait.named(word: Str) -> Trait? {
  Trait.from_name(word) else Trait.from_name("{word}s") else Trait.from_name(word.trim_suffix("s"))
}

expect Trait.named("teeth") == :teeth
expect Trait.named("eye") == :eyes
expect Trait.named("runs") == :run
expect Trait.named("wings") is none

pub data UnknownTrait { word: Text }

// Like `Trait.named`, but keeps a word that names none, so that the player can be told which.
pub fn Trait.parse(word: Str) -> Trait { Trait.named(word) else fail UnknownTrait { word } }

pub data Entry {
  clue: Text,  // How a riddle words the trait.
  obvious: List<Thing>,
  stretched: List<(Thing, Text)>,  // Each comes with the excuse that makes it true.
}

pub fn Trait.entry(self) -> Entry {
  match self {
    :arms => Entry {
      clue: "I have arms.",
      obvious: [:baby],
      stretched: [
        (:chair, "you rest yours on them"),
        (:lamp, "jointed ones, on a desk"),
        (:shirt, "its sleeves"),
      ],
    }
    :claws => Entry {
      clue: "I have claws.",
      obvious: [:cat, :dog, :parrot],
      stretched: [(:bathtub, "an old one stands on them"), (:hammer, "they pull out nails")],
    }
    :ears => Entry {
      clue: "I have ears.",
      obvious: [:baby, :cat, :dog, :parrot],
      stretched: [
        (:book, "dog-ears mark your place"),
        (:goldfish, "inside my head"),
        (:jug, "little pitchers have big ones"),
        (:newspaper, "the boxes beside its title"),
        (:phone, "it hears all that you say"),
        (:television, "rabbit ears, on an old set"),
      ],
    }
    :eyes => Entry {
      clue: "I have an eye or two.",
      obvious: [:baby, :cat, :dog, :goldfish, :parrot],
      stretched: [
        (:cards, "the one-eyed jacks do"),
        (:computer, "its camera"),
        (:door, "its peephole"),
        (:hammer, "the hole that takes the handle"),
        (:needle, "the thread goes through it"),
        (:phone, "its camera"),
        (:potato, "they sprout"),
        (:shoe, "the laces go through them"),
      ],
    }
    :face => Entry {
      clue: "I have a face.",
      obvious: [:baby, :cat, :dog, :goldfish, :parrot],
      stretched: [
        (:cards, "twelve of them, all royal"),
        (:clock, "it shows the time"),
        (:coin, "someone famous lent it"),
        (:hammer, "the side that meets the nail"),
        (:mirror, "it borrows yours"),
      ],
    }
    :feet => Entry {
      clue: "I have a foot or two.",
      obvious: [:baby, :cat, :dog, :parrot],
      stretched: [
        (:bathtub, "an old one has four"),
        (:bed, "the end without the pillow"),
        (:book, "one on every page"),
        (:chair, "they scrape the floor"),
        (:lamp, "its base"),
        (:shoe, "it borrows yours"),
        (:stairs, "where you start to climb"),
        (:table, "one of them always wobbles"),
      ],
    }
    :fingers => Entry {
      clue: "I have fingers.",
      obvious: [:baby],
      stretched: [(:banana, "each one in a bunch is a finger"), (:glove, "four, and a thumb")],
    }
    :hands => Entry {
      clue: "I have a hand or two.",
      obvious: [:baby],
      stretched: [
        (:banana, "a bunch is called a hand"),
        (:cards, "they're dealt"),
        (:clock, "a big one and a little one"),
        (:glove, "it borrows yours"),
      ],
    }
    :head => Entry {
      clue: "I have a head.",
      obvious: [:baby, :cat, :dog, :goldfish, :parrot],
      stretched: [
        (:bed, "the end with the pillow"),
        (:broom, "the end with the bristles"),
        (:coin, "call it in the air"),
        (:guitar, "where the pegs are"),
        (:hammer, "the heavy end"),
        (:key, "the end that you hold"),
        (:stairs, "where the climb ends"),
        (:table, "where the host sits"),
      ],
    }
    :heart => Entry {
      clue: "I have a heart.",
      obvious: [:baby, :cat, :dog, :goldfish, :parrot],
      stretched: [
        (:cards, "thirteen of them"),
        (:onion, "under all the layers"),
        (:pencil, "of graphite"),
      ],
    }
    :heel => Entry {
      clue: "I have a heel.",
      obvious: [:baby, :shoe],
      stretched: [
        (:guitar, "where the neck meets the body"),
        (:knife, "the back of its edge"),
        (:loaf, "the crusty end"),
        (:saw, "the end by the handle"),
      ],
    }
    :legs => Entry {
      clue: "I have legs.",
      obvious: [:baby, :cat, :dog, :parrot],
      stretched: [
        (:bed, "four short ones"),
        (:chair, "four, and it never walks"),
        (:piano, "three, if it's a grand"),
        (:table, "four, and it never walks"),
      ],
    }
    :mouth => Entry {
      clue: "I have a mouth.",
      obvious: [:baby, :cat, :dog, :goldfish, :parrot],
      stretched: [
        (:balloon, "you put yours to it"),
        (:bottle, "the cork stops it"),
        (:fireplace, "you feed it logs"),
        (:jug, "with a lip for pouring"),
        (:kettle, "at the end of its spout"),
        (:oven, "the tray slides into it"),
      ],
    }
    :neck => Entry {
      clue: "I have a neck.",
      obvious: [:baby, :cat, :dog, :parrot],
      stretched: [
        (:balloon, "you tie it in a knot"),
        (:bottle, "a famously narrow one"),
        (:fork, "between the handle and the tines"),
        (:guitar, "it has frets"),
        (:hammer, "just behind the face"),
        (:jug, "below the lip"),
        (:lamp, "a gooseneck"),
        (:onion, "where the stalk was"),
        (:shirt, "your head goes through it"),
      ],
    }
    :ribs => Entry {
      clue: "I have ribs.",
      obvious: [:baby, :cat, :dog, :goldfish, :parrot],
      stretched: [
        (:guitar, "a maker's name for its sides"),
        (:houseplant, "one down each leaf"),
        (:piano, "they brace the soundboard"),
        (:umbrella, "they hold it open"),
      ],
    }
    :scales => Entry {
      clue: "I have a scale or two.",
      obvious: [:goldfish],
      stretched: [
        (:guitar, "major and minor"),
        (:jug, "marked up its side"),
        (:kettle, "hard water leaves it"),
        (:map, "an inch to the mile"),
        (:piano, "major and minor"),
      ],
    }
    :shoulders => Entry {
      clue: "I have shoulders.",
      obvious: [:baby, :cat, :dog, :parrot],
      stretched: [
        (:bottle, "just below the neck"),
        (:guitar, "on each side of the neck"),
        (:key, "they stop it going in too far"),
        (:shirt, "the hanger holds them up"),
      ],
    }
    :skin => Entry {
      clue: "I have skin.",
      obvious: [:baby, :cat, :dog, :goldfish, :parrot],
      stretched: [
        (:balloon, "thin and tight"),
        (:banana, "people slip on it"),
        (:onion, "thin as paper"),
        (:potato, "best when it's crisp"),
        (:table, "a thin veneer"),
      ],
    }
    :spine => Entry {
      clue: "I have a spine.",
      obvious: [:baby, :cat, :dog, :goldfish, :parrot],
      stretched: [
        (:book, "its title runs down it"),
        (:comb, "the teeth grow from it"),
        (:houseplant, "plenty, if it's a cactus"),
        (:knife, "the blunt edge"),
        (:saw, "the stiff back of a backsaw"),
      ],
    }
    :tail => Entry {
      clue: "I have a tail.",
      obvious: [:cat, :dog, :goldfish, :parrot],
      stretched: [
        (:balloon, "its string"),
        (:coin, "the other side"),
        (:comb, "the thin end, for partings"),
        (:computer, "on its mouse"),
        (:piano, "the far end of a grand"),
        (:shirt, "you tuck it in"),
      ],
    }
    :teeth => Entry {
      clue: "I have teeth.",
      obvious: [:baby, :cat, :dog],
      stretched: [
        (:clock, "on its gears"),
        (:comb, "a row of them, for your hair"),
        (:fork, "its tines"),
        (:key, "they lift the pins of a lock"),
        (:knife, "if it's for bread"),
        (:saw, "they go through wood"),
        (:zipper, "two rows that mesh"),
      ],
    }
    :tongue => Entry {
      clue: "I have a tongue.",
      obvious: [:baby, :cat, :dog, :parrot],
      stretched: [
        (:candle, "of flame"),
        (:fireplace, "many, all of flame"),
        (:shoe, "under the laces"),
        (:zipper, "the tab that you pull"),
      ],
    }
    :bark => Entry {
      clue: "I have a bark.",
      obvious: [:dog],
      stretched: [
        (:fireplace, "on its logs"),
        (:houseplant, "if it's a little tree"),
        (:parrot, "copied from the dog"),
      ],
    }
    :bite => Entry {
      clue: "I can bite.",
      obvious: [:baby, :cat, :dog, :parrot],
      stretched: [
        (:key, "its cuts are called the bitting"),
        (:knife, "a keen edge does"),
        (:needle, "ask your thumb"),
        (:onion, "when it's raw"),
        (:saw, "into the plank"),
        (:shoe, "when it's new"),
        (:zipper, "if you're careless"),
      ],
    }
    :breathe => Entry {
      clue: "I breathe.",
      obvious: [:baby, :cat, :dog, :goldfish, :parrot],
      stretched: [
        (:balloon, "in once, and out once"),
        (:bottle, "good wine has to"),
        (:egg, "through pores in its shell"),
        (:fireplace, "up the chimney"),
        (:houseplant, "through its leaves"),
        (:shirt, "if it's cotton"),
        (:shoe, "if it's leather"),
      ],
    }
    :burn => Entry {
      clue: "I burn.",
      obvious: [:candle, :fireplace],
      stretched: [
        (:coin, "a hole in your pocket"),
        (:kettle, "careless fingers"),
        (:lamp, "late into the night"),
        (:loaf, "in the toaster"),
        (:onion, "your eyes"),
        (:oven, "the dinner"),
      ],
    }
    :changed => Entry {
      clue: "I get changed.",
      obvious: [:baby, :shirt],
      stretched: [
        (:bed, "fresh sheets"),
        (:calendar, "every January"),
        (:clock, "in spring and in autumn"),
        (:coin, "at the border"),
        (:lamp, "its bulb does"),
        (:television, "from channel to channel"),
        (:towel, "on washing day"),
      ],
    }
    :climb => Entry {
      clue: "I climb.",
      obvious: [:baby, :cat, :parrot],
      stretched: [
        (:balloon, "if you let go"),
        (:houseplant, "if it's ivy"),
        (:oven, "degree by degree"),
        (:stairs, "to the next floor"),
        (:zipper, "up to your chin"),
      ],
    }
    :crack => Entry {
      clue: "I can be cracked.",
      obvious: [:bottle, :egg, :jug, :mirror, :phone, :window],
      stretched: [
        (:book, "when you open it to study"),
        (:computer, "by a hacker"),
        (:door, "open just a little"),
      ],
    }
    :cry => Entry {
      clue: "I cry.",
      obvious: [:baby, :cat, :dog],
      stretched: [
        (:candle, "tears of wax"),
        (:guitar, "it gently weeps"),
        (:houseplant, "if it's a weeping fig"),
        (:sponge, "when it's squeezed"),
        (:tap, "drip by drip"),
        (:window, "on a cold morning"),
      ],
    }
    :cut => Entry {
      clue: "I get cut.",
      obvious: [:banana, :loaf, :onion, :potato],
      stretched: [
        (:cards, "before the deal"),
        (:houseplant, "to grow another"),
        (:key, "by a locksmith"),
        (:newspaper, "for a scrapbook"),
        (:phone, "off, in the middle of a call"),
        (:shirt, "by a tailor"),
      ],
    }
    :dance => Entry {
      clue: "I dance.",
      obvious: [:baby, :parrot],
      stretched: [
        (:balloon, "on its string"),
        (:broom, "for a sorcerer's apprentice"),
        (:candle, "its flame does"),
        (:fireplace, "its flames do"),
        (:shoe, "when you do"),
        (:washer, "on the spin cycle"),
      ],
    }
    :drink => Entry {
      clue: "I drink.",
      obvious: [:baby, :cat, :dog, :goldfish, :parrot],
      stretched: [
        (:houseplant, "once a week"),
        (:loaf, "the last of the soup"),
        (:sponge, "whatever you spill"),
        (:towel, "the bathwater off your back"),
        (:washer, "gallons with each load"),
      ],
    }
    :eat => Entry {
      clue: "I eat.",
      obvious: [:baby, :cat, :dog, :goldfish, :parrot],
      stretched: [
        (:candle, "its own wax"),
        (:fireplace, "log after log"),
        (:houseplant, "plant food"),
        (:phone, "your whole evening"),
        (:saw, "through wood"),
        (:television, "your whole evening"),
        (:washer, "one sock of each pair"),
      ],
    }
    :fly => Entry {
      clue: "I fly.",
      obvious: [:balloon, :parrot],
      stretched: [
        (:broom, "with a witch on board"),
        (:calendar, "the days do"),
        (:clock, "time does"),
        (:phone, "in airplane mode"),
        (:stairs, "it comes in flights"),
        (:zipper, "on trousers, it's the fly"),
      ],
    }
    :fold => Entry {
      clue: "I fold.",
      obvious: [:map, :newspaper, :shirt, :towel, :umbrella],
      stretched: [
        (:cards, "on a bad hand"),
        (:chair, "the spare one does"),
        (:computer, "if it's a laptop"),
        (:egg, "gently, into the batter"),
        (:knife, "if it's a penknife"),
        (:parrot, "its wings"),
        (:table, "the picnic one does"),
      ],
    }
    :freeze => Entry {
      clue: "I freeze.",
      obvious: [:fridge],
      stretched: [
        (:cat, "just before it pounces"),
        (:computer, "before you've saved"),
        (:phone, "when you need it most"),
        (:tap, "in a hard winter"),
        (:television, "when you press pause"),
        (:window, "into ferns of frost"),
      ],
    }
    :grow => Entry {
      clue: "I grow.",
      obvious: [:baby, :banana, :cat, :dog, :goldfish, :houseplant, :onion, :parrot, :potato],
      stretched: [
        (:balloon, "with every breath"),
        (:fireplace, "its fire does, when it's fed"),
        (:loaf, "as the dough rises"),
        (:sponge, "when it's wet"),
      ],
    }
    :hang => Entry {
      clue: "I hang.",
      obvious: [:calendar, :clock, :map, :mirror, :shirt, :towel],
      stretched: [
        (:banana, "in a bunch"),
        (:broom, "in the cupboard"),
        (:computer, "when a program sticks"),
        (:door, "on its hinges"),
        (:key, "on a hook"),
        (:parrot, "upside down, for fun"),
        (:phone, "up"),
      ],
    }
    :open => Entry {
      clue: "I open and close.",
      obvious: [
        :book,
        :bottle,
        :door,
        :fridge,
        :newspaper,
        :oven,
        :umbrella,
        :washer,
        :window,
        :zipper,
      ],
      stretched: [
        (:computer, "window after window"),
        (:houseplant, "its flowers do"),
        (:kettle, "its lid does"),
        (:knife, "if it's a penknife"),
        (:map, "though never the same way twice"),
        (:piano, "its lid does"),
        (:tap, "a plumber would say so"),
      ],
    }
    :out => Entry {
      clue: "I go out.",
      obvious: [:baby, :cat, :dog],
      stretched: [
        (:candle, "with one puff"),
        (:fireplace, "if nobody feeds it"),
        (:lamp, "at bedtime"),
        (:newspaper, "to its readers"),
        (:shirt, "of fashion"),
        (:shoe, "whenever you do"),
        (:umbrella, "only when it rains"),
      ],
    }
    :play => Entry {
      clue: "I play.",
      obvious: [:baby, :cat, :dog, :parrot],
      stretched: [
        (:cards, "poker or patience"),
        (:computer, "games and films"),
        (:guitar, "chords"),
        (:mirror, "tricks with the light"),
        (:phone, "your songs"),
        (:piano, "sonatas"),
        (:television, "old films"),
      ],
    }
    :purr => Entry {
      clue: "I purr.",
      obvious: [:cat],
      stretched: [
        (:computer, "its fan does"),
        (:fridge, "all night long"),
        (:washer, "on a gentle cycle"),
      ],
    }
    :read => Entry {
      clue: "I get read.",
      obvious: [:book, :calendar, :map, :newspaper],
      stretched: [
        (:cards, "by a fortune teller"),
        (:clock, "at a glance"),
        (:computer, "its disk does"),
        (:jug, "at the half-pint mark"),
        (:phone, "message by message"),
      ],
    }
    :roar => Entry {
      clue: "I can roar or growl.",
      obvious: [:cat, :dog],
      stretched: [
        (:fireplace, "with a good blaze"),
        (:guitar, "through an amplifier"),
        (:saw, "if it has a motor"),
        (:television, "when a goal goes in"),
        (:washer, "on the spin cycle"),
      ],
    }
    :run => Entry {
      clue: "I run.",
      obvious: [:baby, :cat, :dog],
      stretched: [
        (:bathtub, "someone runs it for you"),
        (:candle, "its wax does"),
        (:clock, "sometimes fast"),
        (:computer, "programs"),
        (:egg, "if it's soft-boiled"),
        (:fridge, "so you'd better catch it"),
        (:newspaper, "a story"),
        (:pencil, "across the page"),
        (:phone, "out of charge"),
        (:stairs, "from floor to floor"),
        (:tap, "hot and cold"),
        (:washer, "through its cycle"),
        (:zipper, "up and down its track"),
      ],
    }
    :set => Entry {
      clue: "I get set.",
      obvious: [:clock, :oven, :table],
      stretched: [
        (:book, "in type"),
        (:egg, "as it cooks"),
        (:fireplace, "with kindling"),
        (:newspaper, "in type"),
        (:saw, "its teeth are bent left and right"),
        (:television, "it even is a set"),
      ],
    }
    :shrink => Entry {
      clue: "I get smaller.",
      obvious: [:candle, :pencil],
      stretched: [
        (:balloon, "after the party"),
        (:broom, "as its bristles wear"),
        (:calendar, "page by page"),
        (:knife, "each time it's sharpened"),
        (:loaf, "slice by slice"),
        (:shirt, "in a hot wash"),
        (:sponge, "as it dries"),
      ],
    }
    :sing => Entry {
      clue: "I sing.",
      obvious: [:baby, :parrot],
      stretched: [
        (:fork, "one note, if it's for tuning"),
        (:guitar, "in good hands"),
        (:kettle, "as it boils"),
        (:phone, "when someone calls"),
        (:piano, "in good hands"),
        (:saw, "if you play it with a bow"),
        (:television, "on a talent show"),
      ],
    }
    :sleep => Entry {
      clue: "I sleep.",
      obvious: [:baby, :cat, :dog, :goldfish, :parrot],
      stretched: [
        (:bed, "it sleeps two"),
        (:computer, "when you leave it alone"),
        (:houseplant, "through the winter"),
        (:phone, "when its screen goes dark"),
        (:television, "on standby"),
      ],
    }
    :strike => Entry {
      clue: "I strike.",
      obvious: [:hammer],
      stretched: [
        (:cat, "at anything that dangles"),
        (:clock, "the hour"),
        (:guitar, "a chord"),
        (:piano, "a felt hammer for each note"),
      ],
    }
    :talk => Entry {
      clue: "I talk.",
      obvious: [:baby, :parrot],
      stretched: [
        (:book, "it speaks volumes"),
        (:clock, "it tells the time"),
        (:coin, "money does"),
        (:computer, "to other computers"),
        (:mirror, "to a wicked queen"),
        (:newspaper, "of the town"),
        (:phone, "in your friends' voices"),
        (:television, "whether you listen or not"),
      ],
    }
    :turn => Entry {
      clue: "I turn.",
      obvious: [:key, :tap, :washer],
      stretched: [
        (:banana, "brown"),
        (:book, "a page at a time"),
        (:calendar, "every month"),
        (:clock, "its hands do"),
        (:coin, "over and over, when it's tossed"),
        (:dog, "three times before lying down"),
        (:door, "on its hinges"),
        (:houseplant, "toward the sun"),
        (:stairs, "at the landing"),
      ],
    }
    :walk => Entry {
      clue: "I go for walks.",
      obvious: [:baby, :dog],
      stretched: [
        (:cat, "alone, at night"),
        (:map, "in a hiker's pocket"),
        (:shoe, "every one that you take"),
        (:umbrella, "the wet ones"),
        (:washer, "across the floor, when it spins"),
      ],
    }
    :whistle => Entry {
      clue: "I whistle.",
      obvious: [:kettle, :parrot],
      stretched: [
        (:bottle, "if you blow across it"),
        (:fireplace, "when the wind's in the chimney"),
        (:window, "in a gale"),
      ],
    }
    :alive => Entry {
      clue: "I'm alive.",
      obvious: [:baby, :cat, :dog, :goldfish, :houseplant, :parrot],
      stretched: [
        (:fireplace, "with live coals"),
        (:onion, "leave it and it sprouts"),
        (:potato, "leave it and it sprouts"),
        (:television, "when the show is live"),
      ],
    }
    :blade => Entry {
      clue: "I have a blade.",
      obvious: [:knife, :saw],
      stretched: [
        (:baby, "two, at the shoulders"),
        (:cat, "two, at the shoulders"),
        (:computer, "on its fan"),
        (:dog, "two, at the shoulders"),
        (:houseplant, "the flat of each leaf"),
        (:key, "the part that goes in the lock"),
      ],
    }
    :bulb => Entry {
      clue: "I have a bulb.",
      obvious: [:fridge, :lamp, :oven],
      stretched: [(:houseplant, "if it's a hyacinth"), (:onion, "it is one")],
    }
    :buttons => Entry {
      clue: "I have a button or two.",
      obvious: [:computer, :oven, :phone, :shirt, :television, :washer],
      stretched: [
        (:baby, "a belly button"),
        (:door, "for the bell"),
        (:guitar, "they hold the strap"),
        (:umbrella, "it springs open at a touch"),
      ],
    }
    :cloth => Entry {
      clue: "I'm made with cloth.",
      obvious: [:bed, :chair, :glove, :shirt, :towel, :umbrella],
      stretched: [
        (:book, "its binding"),
        (:lamp, "its shade"),
        (:piano, "the felt on its hammers"),
        (:shoe, "if it's canvas"),
        (:zipper, "the tape behind its teeth"),
      ],
    }
    :coat => Entry {
      clue: "I wear a coat or a jacket.",
      obvious: [:baby],
      stretched: [
        (:book, "a dust jacket"),
        (:cat, "of fur"),
        (:dog, "of fur"),
        (:door, "of paint"),
        (:goldfish, "of slime"),
        (:mirror, "of silver"),
        (:pencil, "of yellow paint"),
        (:potato, "when it's baked"),
        (:table, "of varnish"),
      ],
    }
    :collar => Entry {
      clue: "I have a collar.",
      obvious: [:cat, :dog, :shirt],
      stretched: [
        (:bottle, "the ring below its lip"),
        (:pencil, "the band that holds its eraser"),
        (:shoe, "the padding around your ankle"),
      ],
    }
    :dates => Entry {
      clue: "I have dates.",
      obvious: [:calendar, :newspaper],
      stretched: [
        (:coin, "the year it was made"),
        (:computer, "on every file"),
        (:egg, "stamped on its shell"),
        (:loaf, "best before"),
        (:phone, "it can even find you one"),
      ],
    }
    :eaten => Entry {
      clue: "I get eaten.",
      obvious: [:banana, :egg, :loaf, :onion, :potato],
      stretched: [
        (:book, "a good one is devoured"),
        (:coin, "by a slot machine"),
        (:shirt, "by moths"),
        (:sponge, "if it's the cake"),
      ],
    }
    :frame => Entry {
      clue: "I have a frame.",
      obvious: [:bed, :door, :mirror, :window],
      stretched: [
        (:chair, "under the padding"),
        (:piano, "of cast iron"),
        (:television, "dozens every second"),
        (:umbrella, "under the cloth"),
      ],
    }
    :glass => Entry {
      clue: "There's glass in me.",
      obvious: [
        :bottle,
        :clock,
        :computer,
        :jug,
        :lamp,
        :mirror,
        :oven,
        :phone,
        :television,
        :washer,
        :window,
      ],
      stretched: [
        (:door, "its peephole"),
        (:fridge, "its shelves"),
        (:table, "at dinner, one at each place"),
      ],
    }
    :handle => Entry {
      clue: "I have a handle.",
      obvious: [
        :broom,
        :door,
        :fork,
        :fridge,
        :hammer,
        :jug,
        :kettle,
        :knife,
        :oven,
        :saw,
        :tap,
        :umbrella,
        :window,
      ],
      stretched: [
        (:comb, "the end without teeth"),
        (:computer, "your name online"),
        (:phone, "your name online"),
        (:zipper, "a tiny one, to pull"),
      ],
    }
    :keys => Entry {
      clue: "I have a key or two.",
      obvious: [:computer, :door, :piano],
      stretched: [
        (:clock, "to wind it up"),
        (:guitar, "it plays in any"),
        (:map, "it explains the symbols"),
        (:phone, "on its screen"),
      ],
    }
    :kitchen => Entry {
      clue: "I belong in the kitchen.",
      obvious: [
        :banana,
        :bottle,
        :egg,
        :fork,
        :fridge,
        :jug,
        :kettle,
        :knife,
        :loaf,
        :onion,
        :oven,
        :potato,
        :sponge,
        :table,
        :tap,
      ],
      stretched: [
        (:broom, "behind the door"),
        (:cat, "at feeding time"),
        (:chair, "pulled up to the table"),
        (:dog, "whenever food falls"),
        (:towel, "if it's for the dishes"),
      ],
    }
    :leaves => Entry {
      clue: "I have leaves.",
      obvious: [:houseplant],
      stretched: [
        (:book, "each has two pages"),
        (:calendar, "one falls every month"),
        (:door, "a double one has two"),
        (:newspaper, "you leaf through them"),
        (:onion, "its layers are leaves"),
        (:table, "they make room for guests"),
      ],
    }
    :light => Entry {
      clue: "I give light.",
      obvious: [:candle, :computer, :fireplace, :lamp, :phone, :television],
      stretched: [
        (:book, "it sheds some on its subject"),
        (:fridge, "to the midnight snacker"),
        (:mirror, "it gives back all it gets"),
        (:oven, "so you can watch the cake"),
        (:window, "all day, for nothing"),
      ],
    }
    :lock => Entry {
      clue: "I have a lock.",
      obvious: [:door, :window],
      stretched: [
        (:baby, "of hair"),
        (:computer, "a password"),
        (:phone, "on its screen"),
        (:washer, "until the cycle ends"),
      ],
    }
    :metal => Entry {
      clue: "I'm mostly metal.",
      obvious: [
        :coin,
        :fork,
        :fridge,
        :hammer,
        :kettle,
        :key,
        :knife,
        :needle,
        :oven,
        :saw,
        :tap,
        :washer,
        :zipper,
      ],
      stretched: [
        (:bathtub, "iron, under the enamel"),
        (:guitar, "in a loud enough band"),
        (:piano, "by weight"),
      ],
    }
    :numbers => Entry {
      clue: "I have numbers.",
      obvious: [:calendar, :cards, :clock, :coin, :computer, :phone],
      stretched: [
        (:book, "one on each page"),
        (:door, "so the post can find you"),
        (:guitar, "musical ones"),
        (:jug, "up its side"),
        (:map, "along its grid"),
        (:newspaper, "ask for a back number"),
        (:oven, "around its dial"),
        (:piano, "musical ones"),
        (:shoe, "its size"),
        (:television, "one for each channel"),
      ],
    }
    :pages => Entry {
      clue: "I have pages.",
      obvious: [:book, :calendar, :newspaper],
      stretched: [(:computer, "on the web"), (:map, "in an atlas"), (:phone, "on the web")],
    }
    :pair => Entry {
      clue: "I come in pairs.",
      obvious: [:glove, :shoe],
      stretched: [
        (:cards, "two of a kind"),
        (:fork, "with a knife"),
        (:knife, "with a fork"),
        (:needle, "if it's for knitting"),
        (:tap, "hot and cold"),
      ],
    }
    :paper => Entry {
      clue: "I'm made of paper.",
      obvious: [:book, :calendar, :cards, :map, :newspaper],
      stretched: [(:onion, "its skin might as well be"), (:towel, "the kind on a roll")],
    }
    :peel => Entry {
      clue: "I peel.",
      obvious: [:banana, :onion, :potato],
      stretched: [
        (:calendar, "a day at a time"),
        (:door, "when its paint is old"),
        (:egg, "if it's hard-boiled"),
        (:glove, "off, finger by finger"),
      ],
    }
    :plug => Entry {
      clue: "I have a plug.",
      obvious: [:computer, :fridge, :kettle, :lamp, :oven, :television, :washer],
      stretched: [
        (:bathtub, "on a chain"),
        (:book, "when its author's on a talk show"),
        (:bottle, "its cork"),
        (:guitar, "if it's electric"),
        (:phone, "on its charger"),
      ],
    }
    :pocket => Entry {
      clue: "I fit in a pocket.",
      obvious: [:cards, :coin, :comb, :glove, :key, :needle, :pencil, :phone],
      stretched: [
        (:balloon, "until it's blown up"),
        (:book, "if it's a paperback"),
        (:clock, "if it's a watch"),
        (:knife, "if it's a penknife"),
        (:map, "once it's folded"),
        (:mirror, "in a compact"),
        (:zipper, "it keeps one shut"),
      ],
    }
    :point => Entry {
      clue: "I have a point.",
      obvious: [:fork, :knife, :needle, :pencil, :umbrella],
      stretched: [
        (:book, "its author hopes so"),
        (:cards, "each card is worth some"),
        (:comb, "dozens, in a row"),
        (:map, "north, south, east and west"),
        (:newspaper, "on the opinion page"),
      ],
    }
    :ring => Entry {
      clue: "I have a ring.",
      obvious: [:key, :phone],
      stretched: [
        (:bathtub, "if nobody scrubs it"),
        (:clock, "at seven each morning"),
        (:coin, "if it's real silver"),
        (:door, "when a visitor comes"),
        (:onion, "slice it and see"),
        (:oven, "four, on top"),
        (:table, "where a wet cup stood"),
      ],
    }
    :sheets => Entry {
      clue: "I have sheets.",
      obvious: [:bed],
      stretched: [
        (:book, "of paper"),
        (:calendar, "one for each month"),
        (:computer, "spreadsheets"),
        (:map, "a large one comes in several"),
        (:newspaper, "broad ones"),
        (:oven, "for baking"),
        (:piano, "of music"),
        (:window, "of glass"),
      ],
    }
    :stories => Entry {
      clue: "I have stories.",
      obvious: [:book, :newspaper],
      stretched: [
        (:bed, "one every night"),
        (:phone, "they vanish in a day"),
        (:stairs, "one above and one below"),
        (:television, "in weekly parts"),
      ],
    }
    :strings => Entry {
      clue: "I have a string or two.",
      obvious: [:balloon, :guitar, :piano],
      stretched: [
        (:banana, "under the peel"),
        (:computer, "of letters and digits"),
        (:needle, "its thread"),
        (:shoe, "its laces"),
      ],
    }
    :warm => Entry {
      clue: "I keep you warm.",
      obvious: [:bed, :fireplace, :glove, :shirt],
      stretched: [
        (:bathtub, "until the water cools"),
        (:bottle, "a hot-water one does"),
        (:cat, "on your lap"),
        (:computer, "on your lap"),
        (:dog, "across your feet"),
        (:kettle, "cup by cup"),
        (:oven, "on baking day"),
        (:shoe, "from the ankles down"),
        (:towel, "straight off the rail"),
      ],
    }
    :water => Entry {
      clue: "I hold water.",
      obvious: [:bathtub, :bottle, :jug, :kettle, :washer],
      stretched: [
        (:baby, "but never for long"),
        (:book, "if its argument is sound"),
        (:houseplant, "in its pot"),
        (:map, "whole oceans"),
        (:sponge, "though it's full of holes"),
        (:tap, "back"),
        (:towel, "after your bath"),
        (:umbrella, "off"),
      ],
    }
    :wet => Entry {
      clue: "I often get wet.",
      obvious: [
        :bathtub,
        :bottle,
        :goldfish,
        :jug,
        :kettle,
        :sponge,
        :tap,
        :towel,
        :umbrella,
        :washer,
      ],
      stretched: [
        (:baby, "several times a day"),
        (:dog, "its nose always is"),
        (:fork, "in the sink"),
        (:houseplant, "from the watering can"),
        (:knife, "in the sink"),
        (:shirt, "in the wash"),
        (:shoe, "in puddles"),
        (:window, "on one side"),
      ],
    }
    :wood => Entry {
      clue: "There's wood in me.",
      obvious: [
        :bed,
        :broom,
        :chair,
        :door,
        :guitar,
        :hammer,
        :pencil,
        :piano,
        :saw,
        :stairs,
        :table,
      ],
      stretched: [
        (:book, "pulped"),
        (:calendar, "pulped"),
        (:cards, "pulped"),
        (:clock, "if it's a grandfather"),
        (:fireplace, "but not for long"),
        (:houseplant, "in an old stem"),
        (:map, "pulped"),
        (:newspaper, "pulped"),
        (:window, "its frame"),
      ],
    }
  }
}
