# Mule Loads and Daypacks
Plans who carries what on a trek, in a full-screen terminal program.
