# seitz

Exact arithmetic on crystallographic symmetry operations, such as `x-y,-y,z+1/2`.
