Fa^¤nŒî@ä8¤Îø”ðæ³uÞ²>ò,s]1ª”¨