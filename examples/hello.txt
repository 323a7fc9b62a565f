#   #  #####  #      #       ###
#   #  #      #      #      #   #
#   #  #      #      #      #   #
#####  ####   #      #      #   #
#   #  #      #      #      #   #
#   #  #      #      #      #   #
#   #  #####  #####  #####   ###
