# visibility
A Stet package that tells a 3D game which objects may be in view, and how much detail each deserves.
