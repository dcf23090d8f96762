// All the news that the surface can send, in ASCII.
//
// - A digit before a word is its richness: 1 for a verb, 2 for an adjective, and 3 to 9 for a noun.
//   A word with no digit is tasteless.
// - [one|another] is a choice, made afresh at each telling. Choices don't nest.
// - $whale and $ship stand for this history's whale and ship.

pub const winter: List<Text> = [
  "A 2long 6storm 1blew for [nine|eleven|twenty] 3days, and 1tore the 7kelp from every 3rock between here and the 4[islands|lighthouse|cape].",
  "The 4ice 1came 2early and 1grew a 2[brown|golden] 5beard of 7algae, which 1fell off all at once on a 3[Tuesday|Sunday].",
  "In a 2[black|howling] 5gale the 4$ship 1lost her 3deck 4cargo, which was 8[oranges,|cheeses,|hams,] and the 4cook 1wept.",
  "The 7cod 1gathered in the 3dark to 1spawn, 1grunting, and the 4sea 1went 2cloudy with 8eggs for a 3[week|fortnight].",
  "A 5frost 1took the 7[sardines|anchovies|mullet] in the 3shallows, and the 4tide 1carried them out like 2spilled 4cutlery.",
  "An 2old 7[seal|walrus] 1fell 2asleep under the 4[aurora|moon|snow] and did not 1trouble to 1wake.",
  "The 4keeper of the 3light 1burned his 2[Christmas|birthday] 8pudding, and 1threw it, with the 3dish, into the 4surf.",
  "Three 5storms 1arrived without a 3gap between them, and the 7[puffins|auks] that had 1ridden out two did not 1ride out the third.",
  "A 4wave as 2tall as a 3[church|barn] 1crossed the 4ocean with nobody to 1see it, and 1brought down a 2whole 5raft of 7[weed|barnacles].",
  "The 4sea 1smoked with 3cold, the 4harbour 1froze, and they 1roasted an 9ox on the 4ice until the 3ice 1objected.",
  "It 1snowed all 3night on the 2open 4water, and a 3skein of 7geese, 1losing 3track of which 3way was up, 1chose ours.",
  "A 2giant 9squid, whom no 4professor had ever 1seen, 1died 2privately and with some 4satisfaction.",
  "The 4cook of the 4$ship 1opened a 3barrel of 8[pork|beef] 1laid down in his 3grandfather's 3time, and 1ran with it to the 3rail.",
]

pub const spring: List<Text> = [
  "The 4light 1returned, and the 8diatoms 1bloomed so 2thickly that the 4sea was 2green as a 5[meadow|bottle|pear] for [forty|ninety] 3miles.",
  "A 6bloom of 8plankton 1opened 2overnight, 1fed everyone, and 1came down in 2soft 5flakes like the 3end of a 4[wedding|pillow].",
  "The 4river 1broke its 3banks and 1sent us an 6orchard, with the 7blossom still on it and a 2surprised 5[hen|beehive|ladder].",
  "The 8herring 1came in such 3numbers that an 3oar 1stood 2upright among them, and the 4gulls were too 2fat to 1[fly|quarrel].",
  "A 2warm 4wind 1blew the 7pollen off a 2whole 5forest of 4[pines,|birches,] and the 3swell was 2yellow until 3[Sunday|June].",
  "On the 2full 4moon all the 6corals 1let go their 8eggs at once, and a 2pink 5slick 1wandered out to 3sea.",
  "Some 2tired 7[swallows|warblers] 1rested on the 3rigging of the 4$ship, and in the 3morning nearly all of them 1flew on.",
  "The 8copepods 1woke, 1rose, 1ate the 2entire 5spring, and 1sent down their 2small 6thanks in 5pellets.",
  "A 2young 9[minke|humpback] 1mistook a 3sandbar for the 3way 4home. The 4village 1pushed all 3night, and the 4ebb 1took it anyway.",
  "The 7capelin 1rolled ashore to 1spawn, and the 2next 4tide 1took back the 6fathers, 2spent and 1shining.",
  "The 3edge of the 4ice 1melted into 2green 8soup, and everything with a 4mouth 1came 3north to 1stand in it.",
  "A 3cliff of 5guillemots 1laid 2ten 2thousand 2blue 8eggs, and a 4clap of 5thunder 1startled them all at once.",
  "The 7larvaceans 1built their 2little 5houses of 6jelly each 3morning, and each 3evening 1let them 1go.",
  "At 4Easter the 4priest 1blessed the 3boats with 8[buns|loaves] and 6primroses, and the 3wind 1blessed his 4hat.",
  "A 2million 2newborn 7crabs 1went 1dancing at the 3surface, and 1outgrew their 2first 5suits in a 3week.",
  "The 8salmon 1smelled 4home from a 2thousand 3miles off, and some were so 2glad that they 1forgot about the 5seals.",
  "A 2late 5storm 1caught the 7bloom at its 3height and 1beat it to a 6cream, which 1lay on the 4water for [three|five] 3days.",
  "The 4$ship 1sprang a 3leak and was 1lightened of [forty|sixty] 4sacks of 8[sugar,|barley,] one 5piano and the 3mate's 4opinions.",
]

pub const summer: List<Text> = [
  "The 7salps 1multiplied in 2glassy 4chains until they had 1eaten the 5summer, and then they 1sank, still 1holding 3hands.",
  "For [six|nine] 3nights the 4sea 1burned 2blue with 7plankton, and a 4[girl|boy] 1rowed out to 1write a 3name in it.",
  "There was a 5wedding on the 4$ship, and over the 3side 1went the 7rice, the 6roses and most of the 8cake.",
  "A 2[million|billion] 7jellyfish 1drifted in with no 3plan, 1filled the 3bay like 2boiled 4moons, and 1died of the 3heat.",
  "The 7tuna 1drove the 8[anchovies|sardines] into a 2silver 4ball, the 5gannets 1fell on it, and we were 1sent the 6crumbs.",
  "A 6bloom of 2chalky 7algae 1turned the 4sea to 6milk, and the 4sailors 1spoke in 3whispers until they were through it.",
  "The 8krill 1shed their 2pink 5coats, all on the same 3[evening,|morning,] and 1swam off in 2larger ones.",
  "A 2great 8sunfish 1lay on its 3side 1admiring the 4[sky|clouds] for [thirty|twelve] 3years, and has now 1finished.",
  "A 4child on the 3ferry 1held out a 8[sandwich|bun|peach] to a 5dolphin, and 1let go too 2soon.",
  "The 7flying 7fish had a 2wonderful 3season, apart from those who 1met the 5frigatebirds on the 3way up.",
  "A 2whole 4island 1held a 8picnic on a 3sandbank, and had 1reached the 8[strawberries|trifle] when it 1remembered the 4tide.",
  "The 2blue 7sailors, who are 5jellyfish and cannot 1steer, 1arrived in a 2splendid 4fleet at the 2wrong 3place.",
  "5Lightning 1struck the 2flat 4sea on a 2hot 3night, and 1cooked a 2perfect 3circle of 8[mackerel|sprats].",
  "The 6orcas 1taught their 4children to 1hunt, and the 4children 1dropped 2most of the 8[seal|lesson].",
  "A 2basking 9shark 1reached the 3end of a 2long 4mouthful, 1begun in its 3youth, and 1sank with a 2full 6heart.",
  "The 7sea 7butterflies 1flew under 3water all through the 2white 4nights, and 1left us their 2glass 5slippers.",
  "A 2waterlogged 7[oak,|cedar,] three 3summers from its 4forest, 1gave up at last and 1came down 2sweet with 6worms.",
  "Someone on the 4$ship 1read a 5letter twice, 1tore it 2small, and 1threw it after the 7[cherries|chocolates] it 1came with.",
]

pub const autumn: List<Text> = [
  "The 8squid 1met by 4moonlight, 1blushed every 3colour they 1knew, 1laid their 7eggs, and 1died in 2contented 4thousands.",
  "A 5hurricane 1stirred the 4sea to the 3roots, and a 2second 7bloom 1came, 2late and 2sweet, like 5[blackberries|plums].",
  "The 2first 5gale 1stripped the 4coast, and for a 3week it 1rained 6leaves, 7[apples|acorns] and somebody's 4washing.",
  "The 3nets of the 4$ship 1burst with 8[mackerel,|pilchards,] and her 4captain 1said a 3word that 1sank faster than they did.",
  "A 4cloud of 7[moths|locusts|butterflies] 1set out for a 2warmer 3country and 1misjudged the 3width of the 4water.",
  "The 8eels 1went by on their 2secret 3errand, and those who had 1completed it 1came down to us like 2untied 4ribbons.",
  "A 2long 5storm 1rolled up the 2golden 7sargassum, with all its 2tiny 6tenants, and 1put it away for the 3winter.",
  "An 2ancient 8turtle, who 1remembered 2wooden 4ships, 1took one more 4breath and 1found it was 2enough.",
  "A 9whale and a 8squid 1settled an 2old 4argument in the 3dark, and both 3sides of it 1reached us by 3[morning|Friday].",
  "The 2young 7shearwaters 1left their 3burrows for the 2far 3side of the 4world, and the 2fattest 1got as far as here.",
  "A 3barge of 8[pumpkins|turnips] 1turned over in the 3estuary, and they 1went to 4sea in a 2long 2solemn 4procession.",
  "The 2harvest 4moon 1drew up the 7lanternfish in their 3millions, and not all of the 5lamps 1went 3home 2lit.",
  "It 1blew for a 3month from the 3west, until the 5storm had a 4name and a 4song, and the 7oysters were 1torn from their 3beds.",
]

// These are told only before the greatest feast.
pub const whale_living: List<Text> = [
  "The 9whale called 6$whale 1passed over, 1singing, and 1dropped a few 7barnacles and the 3end of a 5verse.",
  "6$whale the 9whale 1came up through the 8krill with her 4mouth 2open, and what she 1spilled would have 1fed a 3town.",
  "6$whale 1brought a 8calf to 1see the 2warm 3water, and a little of the 9milk 1went 2astray.",
  "6$whale 1leapt [twice|thrice] beside the 4$ship, for no 3reason, and 2grey 7skin 1came down like 4wallpaper.",
  "A 5harpoon 1missed 6$whale by the 3width of a 7herring. She 1went on 1eating 8krill, but further 3north.",
]

// These are told only after it.
pub const whale_remembered: List<Text> = [
  "A 9whale with 6$whale's 2notched 5tail 1stopped here, 1called twice, and 1let fall a 4mouthful of 8krill.",
  "The 2young 8whales are 1singing 6$whale's 5song, with the 3middle 2wrong, and 1scattering 7herring as they 1go.",
  "The 4$ship 1stopped her 3engine where 6$whale was last 1seen, and the 4mate 1dropped in some 7bread and a 5[rose|carnation].",
  "With no 6$whale to 1eat them, the 8krill 1grew 2old, which 2surprised them, and 1sank in 2pink 5drifts.",
]

// Nothing in a lean year is worth eating.
pub const lean: List<Text> = [
  "Some clay arrived. It was [grey|greyish|brown], and very like the clay of the year before, though there was slightly [less|more] of it.",
  "The wind was [westerly|easterly|variable] and light, becoming moderate for part of an afternoon, and afterwards light.",
  "[Eleven|Fourteen|Twenty-three] grains of desert dust were received, of which [two|three|five] were somewhat angular.",
  "Nothing bloomed. Conditions for blooming were nearly met on the [ninth|twelfth|twentieth], but it clouded over.",
  "A piece of pumice, having floated for [three|four|seven] years, stopped. It is the size of a smaller piece of pumice.",
  "The $ship passed on schedule, carrying [gravel|envelopes|roof slates], and dropped one cinder of the usual kind.",
  "The temperature at the surface was [eleven|twelve] degrees. It was taken again later, and had been correct.",
  "There was fog. When it lifted, everything was found to be where it had been, and the fog came back.",
  "A flake of [grey|white|buff] paint came off a buoy. The buoy is due to be looked at in [four|six] years.",
  "It rained on the sea for [three|five|eight] days, to no measurable effect. The rain was of average wetness.",
  "The tide came in and went out again twice daily. No exceptions were reported.",
  "A speck of iron arrived from outer space, after four billion years. It is [round|nearly round].",
  "An iceberg let go of one pebble, which landed flat side down, a little to the [left|right] of another pebble.",
  "A [shirt|coat|trouser] button sank. It has [two|four] holes, evenly spaced, and a shallow rim running all the way round.",
  "Silt fell at the expected rate. For a time it seemed to be falling faster, but this was an error.",
  "A swell of [two|three] feet was observed, and then a second, and so on.",
  "The salt content of the water remained thirty-five parts in a thousand, the other parts being water.",
  "A cloud went over that did not resemble anything. It was followed at an interval by [a similar cloud|no others].",
  "The harbour committee met to consider dredging, and agreed to meet again. Some sand was disturbed by the ferry.",
  "A washer, of the [half-inch|quarter-inch] size, was lost from the $ship. A spare was found and fitted.",
  "A volcano a long way off was thought to be about to do something. A little ash came, and that proved to be it.",
  "The calm continued. The days grew longer, by the customary amounts, and later shorter.",
]

// The greatest feast. Each of these uses "and", "then,", "slowly," and "the" only once, since the
// whale's oil makes every other word edible. Those four come before any name or choice, so that
// they always fall on one line.
pub const whale_fall: List<Text> = [
  "After ninety 5summers of 4singing she 1rose once more, for a 3look at some 5stars. Her 2grown 7calf 1kept beside her until 4morning. Every 5bird for forty 3miles 1sat down on 2flat 3water, and then, slowly, the 9whale called 9$whale 1rolled over, 1let go her 2last 2warm 6breath, 1sank through two 3miles of 4evening with her 6arms out, 1bringing us a hundred 4tons of 9blubber, 9marrow, 8oil, 9heart, 7everything she had ever been 1given.",
  "It was a 2mild 4night, with no 3ship in 3sight. She had 1crossed every 5ocean, 1raised eleven 7calves, 1carried a 2broken 5harpoon for sixty 3years without 1mentioning it. She 1sang one 2low 6note that was 1heard on three 4coasts, and then, slowly, the 2great 9whale 9$whale 1came down, 2wide as a 5cathedral, 1trailing 2silver 4bubbles, to 1lay her 9blubber, her 8tongue, her 2sweet 2enormous 9bones before us like a 7table 1set for 6everyone.",
  "All that 4winter her 6family 1swam at her 3pace, 1lifting her by 3turns to 1breathe. On a 2bright 2cold 4morning she 1asked them to 1stop. They 1stayed in a 5ring until her 2last 6spout had 1blown away as a 2small, 2wet, 2perfect 5rainbow, and then, slowly, the 2oldest 9whale 2alive, 9$whale, 1began her 2longest 5dive, 1taking with her ninety 3years of 8krill, forty 4barrels of 2golden 9oil, a 9heart as 2big as a 4boat, every 7song she 1knew.",
]
