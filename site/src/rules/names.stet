// Names for calves.
import random { Rng }

const all = """
  Agate Alder Amber Aspen Basalt Birch Boulder Bracken Bramble Burdock Cairn Cedar Chalk Cinder
  Clay Clover Cobble Crag Cycad Dune Ember Fennel Flint Garnet Ginkgo Gorse Granite Gravel Hazel
  Heath Holly Jasper Juniper Larch Laurel Lichen Loam Magnolia Mallow Marl Mica Moss Myrtle Nettle
  Ochre Onyx Opal Peat Pebble Pumice Quartz Reed Rowan Rubble Sedge Shale Silt Slate Sorrel Spruce
  Tansy Teasel Thistle Thorn Tor Tuff Umber Willow Yarrow Yew
  """

// Returns `count` names, all different.
pub fn draw(count: Size, edit rng: Rng) -> List<Text> {
  var names = List<Text>()
  for name in all.words() { names.push(name) }
  rng.sample(names, count)
}
