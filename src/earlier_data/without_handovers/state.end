
4252346535 21117 28 2 6094
