import icons { Icon }
import ../rules/stops { Kind }

table icon_for(kind: Kind) -> icons.Drawing {
  :drop_off => icons.flag
  :toilets  => icons.toilet
  :trail    => icons.trees
  :sight    => icons.binoculars
  :lunch    => icons.sandwich
  :play     => icons.volleyball
  :bus_home => icons.bus
}

pub view StopBadge(kind: Kind) {
  <span class="stop-badge kind-{kind.name}"><Icon name={icon_for(kind)}/></span>
}
