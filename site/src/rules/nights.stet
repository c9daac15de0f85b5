// Three weeks of dinners. The first week brings in the rules one at a time.
import ./food { Food }
import ./fridge { Fridge }
import ./game { Puzzle }
import ./moves { layout_of }

pub data Night { title: Text, note: Text, dinner: List<Food>, par: Int, shelves: List<List<Food>> }

pub fn Night.puzzle(self) -> Puzzle {
  // A potluck's par is proved of its Night, and the player gets this.
  claim layout_of(result.fridge.shelves) == @shelves
  claim result.dinner == @dinner and result.par == @par

  Puzzle { fridge: Fridge(@shelves), dinner: @dinner, par: @par }
}

pub const all_nights: List<Night> = [
  Night {
    title: "One cold pancake",
    note: "There's an egg in that pancake, and it's right beside the cheese.",
    dinner: [:omelet],
    par: 1,
    shelves: [
      [:pickles, :cheese, :pancake, :mustard, :pickles],
      [:milk, :mustard],
      [:flour, :pickles, :milk],
    ],
  },
  Night {
    title: "Over the edge",
    note: "A shelf holds five things. The sixth tips off the end, onto the shelf below.",
    dinner: [:shake],
    par: 1,
    shelves: [
      [:mustard, :salad, :pickles, :cheese, :berry],
      [:soup, :pickles, :milk],
      [:tomato, :mustard, :cheese],
    ],
  },
  Night {
    title: "The bigger appetite",
    note: "When two recipes want the same ingredient, the longer recipe gets it.",
    dinner: [:pancake],
    par: 2,
    shelves: [
      [:mustard, :egg, :tomato, :bread, :pasta],
      [:pickles, :pickles, :soup, :flour],
      [:egg, :tomato, :egg],
    ],
  },
  Night {
    title: "First come, first served",
    note: "When two recipes are equally long, the one on the left wins.",
    dinner: [:salad],
    par: 2,
    shelves: [
      [:tomato, :mustard, :cheese, :berry],
      [:cheese, :shake, :omelet, :soup, :egg],
      [:pickles, :pickles, :berry, :cheese],
    ],
  },
  Night {
    title: "Twice cooked",
    note: "A dish that has just cooked can cook again, if it has the right neighbor.",
    dinner: [:spaghetti],
    par: 2,
    shelves: [
      [:cheese, :sandwich, :salad, :pickles],
      [:pickles, :tomato, :mustard, :mustard],
      [:egg, :bread, :tomato],
    ],
  },
  Night {
    title: "Old habits",
    note: "A dish's pieces stay apart for one opening. Leave them together, and it comes back.",
    dinner: [:cake],
    par: 3,
    shelves: [
      [:flour, :mustard, :bread, :pickles, :milk],
      [:egg, :egg, :pasta, :berry],
      [:mustard, :milk, :flour, :pickles],
    ],
  },
  Night {
    title: "Two courses",
    note: "Both dishes have to be on the shelves at once. Nobody eats out of the drawer.",
    dinner: [:pasta, :pancake],
    par: 3,
    shelves: [
      [:mustard, :flour, :milk, :spaghetti, :milk],
      [:egg, :soup, :flour, :pickles],
      [:bread, :pickles, :egg],
    ],
  },
  Night {
    title: "Not pizza again",
    note: "We have had pizza three nights running. Just a sandwich, please.",
    dinner: [:sandwich],
    par: 3,
    shelves: [
      [:pickles, :cheese, :pizza, :pizza, :mustard],
      [:bread, :salad, :cheese, :flour, :berry],
      [:tomato, :flour, :salad],
    ],
  },
  Night {
    title: "Whose birthday?",
    note: "It's Grandpa's. It's today. He's parking the car.",
    dinner: [:cake],
    par: 3,
    shelves: [
      [:mustard, :berry, :macaroni, :pickles, :bread],
      [:egg, :pickles, :flour, :cheese],
      [:shake, :cheese, :milk, :flour],
    ],
  },
  Night {
    title: "Breakfast for dinner",
    note: "Nobody got up in time this morning, so we're having another go.",
    dinner: [:omelet, :pancake],
    par: 4,
    shelves: [
      [:bread, :egg, :macaroni, :cheese],
      [:sandwich, :milk, :milk, :flour, :pickles],
      [:mustard, :pickles, :cheese, :flour],
    ],
  },
  Night {
    title: "Comfort food",
    note: "It rained on the school play. Only macaroni will do.",
    dinner: [:macaroni],
    par: 4,
    shelves: [
      [:flour, :berry, :flour, :pancake, :pickles],
      [:cheese, :flour, :shake, :bread],
      [:egg, :cake, :mustard],
    ],
  },
  Night {
    title: "The twins disagree",
    note: "One wants an omelet. The other wants anything but an omelet.",
    dinner: [:omelet, :pizza],
    par: 4,
    shelves: [
      [:salad, :pickles, :flour, :sandwich, :cheese],
      [:pasta, :cheese, :mustard, :tomato],
      [:egg, :egg, :egg, :pickles],
    ],
  },
  Night {
    title: "The sniffles",
    note: "Something hot in a bowl, and something to dip in it.",
    dinner: [:soup, :sandwich],
    par: 5,
    shelves: [
      [:mustard, :flour, :milk, :flour, :tomato],
      [:milk, :pizza, :milk, :pasta],
      [:pancake, :cake, :pickles, :flour],
    ],
  },
  Night {
    title: "A fair bargain",
    note: "No cake until you've finished your soup. So we'll need both.",
    dinner: [:soup, :cake],
    par: 5,
    shelves: [
      [:pickles, :cheese, :salad, :tomato],
      [:shake, :pancake, :berry, :sandwich, :flour],
      [:pizza, :mustard, :pasta],
    ],
  },
  Night {
    title: "All right, pizza again",
    note: "It turns out that we miss it.",
    dinner: [:pizza],
    par: 5,
    shelves: [
      [:berry, :pasta, :berry, :cheese, :soup],
      [:sandwich, :tomato, :mustard, :egg, :pickles],
      [:cheese, :omelet, :tomato, :berry],
    ],
  },
  Night {
    title: "The neighbors drop in",
    note: "They're expecting three courses. Act as if we'd planned it.",
    dinner: [:soup, :bread, :cake],
    par: 5,
    shelves: [
      [:flour, :tomato, :spaghetti, :shake, :milk],
      [:mustard, :flour, :berry, :pancake, :cheese],
      [:milk, :flour, :pickles, :sandwich],
    ],
  },
  Night {
    title: "Marathon eve",
    note: "Aunt Jo runs tomorrow, and is eating nothing but beige.",
    dinner: [:macaroni, :bread],
    par: 6,
    shelves: [
      [:shake, :pickles, :cake, :milk, :cheese],
      [:tomato, :flour, :pancake, :flour, :tomato],
      [:milk, :mustard, :pickles],
    ],
  },
  Night {
    title: "The toddler chooses",
    note: "We did promise that she could pick anything.",
    dinner: [:spaghetti, :pancake],
    par: 6,
    shelves: [
      [:macaroni, :berry, :pickles, :pizza, :tomato],
      [:sandwich, :omelet, :flour, :milk, :flour],
      [:berry, :mustard, :tomato, :tomato],
    ],
  },
  Night {
    title: "The cheese club",
    note: "It's our turn to host, and they will be counting.",
    dinner: [:macaroni, :sandwich],
    par: 6,
    shelves: [
      [:tomato, :bread, :egg, :pancake, :pasta],
      [:omelet, :flour, :milk, :cheese],
      [:cheese, :mustard, :pickles, :shake],
    ],
  },
  Night {
    title: "Something simple",
    note: "Only an omelet and a sandwich. How hard could that be?",
    dinner: [:omelet, :sandwich],
    par: 7,
    shelves: [
      [:milk, :egg, :pickles, :tomato],
      [:spaghetti, :pizza, :mustard, :cake, :pickles],
      [:cheese, :berry, :soup, :pancake],
    ],
  },
  Night {
    title: "The Sunday feast",
    note: "Everyone is coming, and we don't shop until tomorrow.",
    dinner: [:pancake, :soup, :spaghetti],
    par: 8,
    shelves: [
      [:omelet, :cheese, :cake, :milk],
      [:milk, :salad, :mustard, :pickles],
      [:pasta, :pizza, :macaroni, :berry],
    ],
  },
]
