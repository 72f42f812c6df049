import ./request { Cemetery, Plot, Prose }

// What an editor tells volunteers about a grave. It's all that they learn of an inquiry.
pub data Brief { cemetery: Cemetery, plot: Plot, directions: Prose }

// Where a grave is. This is plain text, so that it can hold what's still being typed.
pub data Place { cemetery: Text, plot: Text }

pub fn Brief.place(self) -> Place { Place { cemetery: @cemetery, plot: @plot } }
