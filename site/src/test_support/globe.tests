// Two maps in degrees. The first straddles the 180th meridian, and the second only just fails to.

pub const alaska = """
  Mainland: -170.5,52.5 -160.5,52.5 -160.5,58.5 -170.5,58.5
  Attu: 172.5,52.5 174.5,52.5 173.5,53.5
  """

pub const half_the_world_apart = """
  West: -100.5,10 -90,10 -90,20 -100.5,20
  East: 90,10 100.5,10 100.5,20 90,20
  """
