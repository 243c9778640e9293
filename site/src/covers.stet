// The picture on a story's cover.
import editing { Draft }
import icons { Icon }
import ../../share/story { Picture }

table look(picture: Picture) -> (icons.Drawing, Literal) {
  :book     => (icons.book_open, "earth")
  :house    => (icons.house, "earth")
  :family   => (icons.users_round, "flame")
  :sun      => (icons.sun, "gold")
  :moon     => (icons.moon_star, "dusk")
  :rain     => (icons.cloud_rain, "water")
  :mountain => (icons.mountain, "leaf")
  :shell    => (icons.shell, "water")
  :canoe    => (icons.sailboat, "water")
  :fish     => (icons.fish, "water")
  :turtle   => (icons.turtle, "leaf")
  :bird     => (icons.bird, "flame")
  :dog      => (icons.dog, "earth")
  :insect   => (icons.bug, "dusk")
  :palm     => (icons.tree_palm, "leaf")
  :garden   => (icons.sprout, "leaf")
  :banana   => (icons.banana, "gold")
  :fire     => (icons.flame_kindling, "flame")
  :pot      => (icons.cooking_pot, "gold")
  :drum     => (icons.drum, "dusk")
}

pub view Cover(picture: Picture, children: view(), ...div) {
  <div class="cover {look(picture).1}" ...>
    <Icon name={look(picture).0}/>
    children()
  </div>
}

pub view PictureField(edit picture: Draft<Picture>) {
  <fieldset class="pictures">
    <legend>"Cover picture"</legend>
    for choice in Picture.all {
      <label data-tip={choice.name}>
        <input type="radio" aria-label={choice.name} value={choice} checked={edit @picture}/>
        <Cover picture={choice}/>
      </label>
    }
  </fieldset>
}
