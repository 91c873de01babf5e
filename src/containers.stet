// Counts the containers that bins are picked into. A bin has one from when its picker sets out
// until it's emptied.

pub type Containers {
  pub readonly usual: Int,   // The equipment's.
  pub readonly spares: Int,  // The supervisor's, which only a loan can take.
  pub readonly in_use: Int = 0,
}
  claim @usual >= 1, @spares >= 0, @in_use <= @usual + @spares

// The claims use these two, so that a slip in `has_usual_left` or `has_any_left` would be caught.
pub spec fn Containers.usual_are_in_use(self) -> Bool { @in_use >= @usual }
pub spec fn Containers.all_are_in_use(self) -> Bool { @in_use == @usual + @spares }

pub fn Containers.new(usual: Int, spares: Int) -> Containers {
  proved require usual >= 1, spares >= 0

  Containers { usual, spares }
}

// Containers are alike, so a spare that's in use counts against the usual ones too.
pub fn Containers.has_usual_left(self) -> Bool { @in_use < @usual }

pub fn Containers.has_any_left(self) -> Bool { @in_use < i128(@usual) + @spares }

pub fn Containers.take_one(edit self) {
  proved require not @all_are_in_use()

  @in_use += 1
}

pub fn Containers.give_back(edit self) { @in_use -= 1 }
