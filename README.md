# Where to Dig the Well

A full-screen terminal game of finding groundwater on a small budget.
