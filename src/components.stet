// The three parts of the climate model.

pub type Component = ocean | air | ice

// Border values go around a ring: the ocean evaporates, the air snows or rains, and the ice melts.
pub table downstream(component: Component) -> Component {
  :ocean => :air
  :air   => :ice
  :ice   => :ocean
}

pub table upstream(component: Component) -> Component {
  :ocean => :ice
  :air   => :ocean
  :ice   => :air
}

claim every component: Component { upstream(downstream(component)) == component }

// One value for each component.
pub data Trio<T> { ocean: T, air: T, ice: T }

pub fn trio<T>(make: fn(Component) -> T) -> Trio<T> {
  Trio { ocean: make(:ocean), air: make(:air), ice: make(:ice) }
}

pub fn Trio.at(self, component: Component) -> edit T {
  match component {
    :ocean => @ocean
    :air => @air
    :ice => @ice
  }
}
