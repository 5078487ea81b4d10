solved 1