<!-- A substitute with less travel, a color wheel, and a reset and a strobe on its shutter channel. -->
<fixture name="Heron Spot" channels="9">
  <control name="shutter" channel="1">
    <reset from="0" to="9"/>
    <closed from="10" to="19"/>
    <strobe from="20" to="200" start="1" end="10"/>
    <open from="201" to="255"/>
  </control>
  <control name="dimmer" channel="2" fine="3">
    <brightness from="0" to="65535" start="0" end="100"/>
  </control>
  <control name="pan" channel="4" fine="6">
    <angle axis="pan" from="0" to="65535" start="-180" end="180"/>
  </control>
  <control name="tilt" channel="5" fine="7">
    <angle axis="tilt" from="0" to="65535" start="110" end="-110"/>
  </control>
  <control name="color wheel" channel="8">
    <open from="0" to="19"/>
    <color name="red" rgb="#ff0000" from="20" to="39"/>
    <color name="amber" rgb="#ffb000" from="40" to="59"/>
    <color name="steel blue" rgb="#80b0ff" from="60" to="79"/>
    <color name="deep blue" rgb="#0000ff" from="80" to="99"/>
    <strobe from="100" to="255" start="12" end="12"/>
  </control>
  <control name="gobo" channel="9">
    <open from="0" to="9"/>
    <effect name="window" from="10" to="19"/>
    <effect name="Leaves" from="20" to="29"/>
  </control>
</fixture>
