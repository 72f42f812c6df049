import ./request { Cemetery, Note, Plot }

// What an editor tells volunteers about a grave. It's all that they learn of an inquiry.
pub data Brief { cemetery: Cemetery, plot: Plot, directions: Note }
