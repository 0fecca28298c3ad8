// Decides exactly when moving points, edges and outlines first touch.

pub module
