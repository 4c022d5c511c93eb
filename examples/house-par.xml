<!-- A substitute that doesn't move, and has neither a dimmer nor a shutter. -->
<fixture name="Wren Par" channels="3">
  <control name="red" channel="1">
    <red from="0" to="255" start="0" end="100"/>
  </control>
  <control name="green" channel="2">
    <green from="0" to="255" start="0" end="100"/>
  </control>
  <control name="blue" channel="3">
    <blue from="0" to="255" start="0" end="100"/>
  </control>
</fixture>
