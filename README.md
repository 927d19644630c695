# Field Kitchen Batch Clock

A TCP console that follows relief kitchen food through cooking, cooling and serving.
