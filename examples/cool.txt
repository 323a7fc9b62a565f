 ###      ###      ###     #
#   #    #   #    #   #    #
#        #   #    #   #    #
#        #   #    #   #    #
#        #   #    #   #    #
#   #    #   #    #   #    #
 ###      ###      ###     #####
