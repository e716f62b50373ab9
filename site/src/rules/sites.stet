// The canyon's sites, from the easiest to the hardest. maps.stet has the key to their maps.
import ./maps
import ./quarry { Quarry }

// The design of a facade. It's only for the picture, and makes no difference to the rules.
pub type Style = temple(columns: Int) | crowsteps | obelisks | two_storeys(columns: Int)

// `par` is the fewest moves that finish the site.
pub data Site { name: Text, advice: Text, style: Style, par: Int, map: Text }

pub fn Site.quarry(self) -> Quarry { maps.read_quarry(@map) }

pub const sites: List<Site> = [
  Site {
    name: "The Wayside Shrine",
    advice: "A temple hides in this cliff. Cut each seam away, climb the rubble, and cart off "
      + "what’s in the way. Then bring the mason down to her camel.",
    style: :temple(4),
    par: 5,
    map: """
      ..................
      ..................
      ..................
      ###.@..........###
      #####aaaaaaab#####
      #####caaaaabb#####
      #####ccaaabbb#####
      #####cccbbbbb#####
      #####dbbbbbbb#####
      #####dddddddd#####
      ##################
      ~~~~~~~~~~~~~~~~~~
      """,
  },
  Site {
    name: "The Merchant’s Tomb",
    advice: "Rubble against any part of a seam holds all of it in. Cart a heap away only when you must.",
    style: :crowsteps,
    par: 8,
    map: """
      ..................
      ...........#######
      ##..@........#####
      #####aaaaaabb#####
      #####cbbbbbbb#####
      #####cccccbbb#####
      #####dccccccb#####
      #####dddccccc#####
      #####ddeeeeff#####
      #####eeeeffff#####
      #####eeefffff#####
      ~~~~~~~~~~~~~~~~~~
      """,
  },
  Site {
    name: "The High Place",
    advice: "She works from the end of the seam that you point at. Mind which side that leaves "
      + "her on, since the floor is a long way down.",
    style: :obelisks,
    par: 8,
    map: """
      .....................
      ..###################
      ####.@...........####
      ######aabbccccc######
      ######daabbceee######
      ######ddabbeeee######
      ######dddbeefff######
      ######ggggggfff######
      ######ggggggfff######
      #####################
      #####################
      #####################
      #####################
      ~~~~~~~~~~~~~~~~~~~~~
      """,
  },
  Site {
    name: "The Long Colonnade",
    advice: "A wide front spreads its rubble thin. The slanting seams are stairs until you cut them.",
    style: :temple(8),
    par: 9,
    map: """
      ........................
      ........................
      ........................
      .....................###
      ##..@...............####
      #####aaaaaaaaaaaabbb####
      #####ccdddddaeeeeebb####
      #####cccccddddeeeebb####
      #####ffffcccdddeeeeb####
      #####fffggggddddeeeb####
      #####fggggggggdddebb####
      #####gggggggggghhhhh####
      ########################
      ########################
      ~~~###################~~
      ~~~~~~~~~~~~~~~~~~~~~~~~
      """,
  },
  Site {
    name: "The Terrace Temple",
    advice: "She can cart a heap away from its top or from its foot. What spills over the "
      + "terrace’s edge is her only way down.",
    style: :temple(4),
    par: 12,
    map: """
      .....................
      .........############
      ....##...@.........##
      ##########aaaaabbbc##
      ##########ddaabbccc##
      ##########deeeeecff##
      ##########dggggffff##
      ##########dggggffff##
      ##########ddhhhhiii##
      ##########ddhhhhiii##
      #########~~~~~~~~~~~~
      #########~~~~~~~~~~~~
      #########~~~~~~~~~~~~
      ~~~~~~~~~~~~~~~~~~~~~
      """,
  },
  Site {
    name: "The Urn Tomb",
    advice: "The gully swallows a lot of rubble before it gives any height back.",
    style: :temple(6),
    par: 11,
    map: """
      ........................
      ######..................
      #######.@...........####
      #########aaaaabbbbb#####
      #########caaaabbbbd#####
      #########ccccaeeeed#####
      #########ccceeeeedd..###
      #########fffeeeggdd#####
      #########hhffggggdd#####
      #########hhhgggggdd#####
      #########iiiggjjjdd#####
      #########iiiiiijjjd#####
      #####################~~~
      ~~~#################~~~~
      ~~~~################~~~~
      ~~~~~~~~~~~~~~~~~~~~~~~~
      """,
  },
  Site {
    name: "The Monastery",
    advice: "A tall seam is buried by its foot, so it needs a moment when the heap is low.",
    style: :two_storeys(8),
    par: 14,
    map: """
      ........................
      ........................
      ###.@................###
      #####aabbbcccdddddd#####
      #####abbbbccceeeedf#####
      #####abbbbcceeeeeff#####
      #####abbbbcceeeefff#####
      ###..aggggccceehfff#####
      #####aigggggggghhff#####
      #####aiiijjjjjghhhh#####
      #####akkiiijjjjhhhh#####
      #####akkkiiijjjjhhh#####
      #####akkkkiiillllll#####
      ########################
      ######################~~
      ~~~~~~~~~~~~~~~~~~~~~~~~
      """,
  },
  Site {
    name: "The Treasury",
    advice: "Fourteen seams, and room for two clearings. This is the one they’ll cross deserts to see.",
    style: :two_storeys(6),
    par: 16,
    map: """
      ...........................
      ...######################..
      #####.@...............#####
      #######aaaaaaaabbbbb#######
      #######cddddaaabeeee#######
      #######ccdddddddddee#######
      #######ccfffffdggggg#######
      #######ccffffggggggh#######
      #######cffiiiiiigghh..#####
      #######fffiiiiiiiihh#######
      #######fjjjjjjjjkkkk#######
      #######ljjjjjjkkkmmm#######
      #######lljjjkkkkmmmm#######
      #######nlllllllmmmmm#######
      #######nnnnnnnllmmmm#######
      ###########################
      ########################~~~
      ~~~~~~~~~~~~~~~~~~~~~~~~~~~
      """,
  },
]
