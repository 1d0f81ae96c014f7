’Ü¹/‚¼h¾ös8»#*|`UÞTF`ø¿~&ÍBT:n